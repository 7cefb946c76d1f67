// An invented spruce top, to try the tool on and to copy the notebook from.
import random
import ./folder { notebook_name }
import ./synth { Mode }

const rate = 8000

// Each of `strengths` is one tap. Those of 5 and more are hard enough to clip.
data Stage {
  label: Text,
  grams: Text,
  frequencies: List<F64>,
  strengths: List<F64>,
  mode_lines: Text = "",
}

// The fifth and sixth resonances come too close to follow, and the seventh goes unheard at the end.
const stages: List<Stage> = [
  Stage {
    label: "4 gennaio, sgrossatura",
    grams: "98",
    frequencies: [112.0, 214.0, 318.0, 418.0, 545.0, 640.0, 790.0],
    strengths: [1.0, 0.8, 1.1, 0.9],
    mode_lines: "mode 1: 112\nmode 2: 214\nmode 5: 418\n",
  },
  Stage {
    label: "7 gennaio, scavo",
    grams: "89,2",
    frequencies: [104.0, 199.0, 298.0, 400.0, 515.0, 598.0, 742.0],
    strengths: [0.9, 5.0, 1.0, 0.7],
  },
  Stage {
    label: "11 gennaio, pialletto",
    grams: "81,5",
    frequencies: [97.5, 186.0, 279.0, 384.0, 492.0, 552.0, 700.0],
    strengths: [1.0, 1.2, 0.8, 0.9],
  },
  Stage {
    label: "14 gennaio, spessori",
    grams: "75,1",
    frequencies: [91.5, 175.0, 262.0, 369.0, 478.0, 511.0, 664.0],
    strengths: [0.8, 1.0, 1.1, 1.0],
  },
  Stage {
    label: "19 gennaio, rasiera",
    grams: "70",
    frequencies: [87.0, 166.0, 249.0, 356.0, 449.0, 480.0, 633.0],
    strengths: [6.0, 1.0, 0.9, 5.0],
  },
  Stage {
    label: "26 gennaio, effe",
    grams: "68,1",
    frequencies: [83.0, 160.0, 238.0, 335.0, 436.0, 472.0, 615.0],
    strengths: [1.1, 0.9, 1.0, 0.8],
  },
  Stage {
    label: "2 febbraio, catena",
    grams: "72,6",
    frequencies: [86.0, 171.0, 246.0, 362.0, 451.0, 499.0],
    strengths: [1.0, 1.0, 0.7, 1.2],
  },
]

const amplitudes = [0.03, 0.12, 0.04, 0.26, 0.06, 0.08, 0.05]

// A 16-bit recording, with a second for each tap.
fn record(stage: Stage, edit rng: random.Rng) -> Text {
  var sound = List.filled(rate / 4, 0.0)
  for strength in stage.strengths {
    modes = List.filled_by(stage.frequencies.size, mode => Mode {
      hertz: stage.frequencies[mode],
      amplitude: strength * amplitudes[mode] * (0.7 + 0.6 * rng.float()),
    })

    sound.append(synth.ring(modes, rate, rate))
  }

  synth.as_16_bit(synth.with_noise(sound, 0.002, edit rng))
}

// Returns the name and the text of each file in the plate's folder.
pub fn files() -> List<(Text, Text)> {
  var rng = random.new(1704), made = List<(Text, Text)>()
  var notebook = """
    # An invented plate. Each recording has four taps.
    plate: Tavola armonica in abete
    pitch: 442
    notes: italian
    rate: {rate}
    full scale: 32768
    target 5: 350

    """

  for at, stage in stages {
    name = "colpi-{at + 1}.txt"
    made.push((name, record(stage, edit rng)))
    notebook += "\nsession: {stage.label}\nweight: {stage.grams}\ntaps: {name}\n{stage.mode_lines}"
  }

  made.push((notebook_name, notebook))
  made
}
