// The SVG elements that every part of the chart is drawn with.
import markup
import ./layout { px }

pub fn text_at(x: F64, y: F64, class: Str, words: Str) -> Html {
  "<text class=\"{class}\" x=\"{px(x)}\" y=\"{px(y)}\">{words}</text>\n"
}

pub fn line(class: Str, x1: F64, y1: F64, x2: F64, y2: F64) -> Html {
  "<line class=\"{class}\" x1=\"{px(x1)}\" y1=\"{px(y1)}\" x2=\"{px(x2)}\" y2=\"{px(y2)}\"/>\n"
}

pub fn label(side: Str, hue: Int, lines: [Html]) -> Html {
  "<g class=\"label {side} hue{hue}\">{Html.join(lines)}</g>\n"
}
