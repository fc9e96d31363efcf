// The made-up cast of the sample production.
import ../share/lengths { Unit }
import ../share/measures { Entry, Measure }

// `figures` has a word for each line of the sheet, in order, and "-" for a blank.
pub data Player { name: Str, part: Str, remarks: Str = "", unit: Unit = :inches, figures: Str }

pub fn Player.entries(self) -> List<Entry> {
  words = @figures.words().list()
  Measure.all.filter_map(measure => some(Entry {
    measure,
    length: try lengths.parse(words[Int(measure)], @unit),
  }))
}

pub const viola = Player {
  name: "Priya Raman",
  part: "Viola",
  remarks: "Shoes are a 7. I have a sword fight in Act III, so I'll need to lunge.",
  figures: "21¾ 13¼ 34 17¾ 16¼ 27½ 37  15 12½ 9½ 22 10½  65 15½ 40½ 56  22½ 18 10½ 30",
}

pub const olivia = Player {
  name: "Hélène Duval",
  part: "Olivia",
  unit: :centimeters,
  figures: "55 33 92 48 44 74 100  39 33 25 58 28  168 40 104 144  58 46 27 77",
}

// His tape slipped off the shoulder for the whole arm.
pub const orsino = Player {
  name: "Marcus Bell",
  part: "Orsino",
  remarks: "Wool makes me itch.",
  figures: "23 16 42 22 20 35 41  18½ 14½ 11 22½ 13½  72 18½ 44 62½  24 20 11½ 32½",
}

// He read his neck from the wrong side of the tape, and took his inside leg to the ankle.
pub const malvolio = Player {
  name: "Tom Okafor",
  part: "Malvolio",
  figures: "22½ 39 39 20 19 33 39  17½ 14 10½ 24½ 12  70 18 43 61  23½ 19½ 11 28",
}

// The halves of his chest don't add up.
pub const toby = Player {
  name: "Gus Lindqvist",
  part: "Sir Toby Belch",
  figures: "23½ 17½ 48 23 21 45 47  19 14 10½ 24½ 15  69 18 41½ 59½  22½ 19 12 29½",
}

pub const feste = Player {
  name: "June Park",
  part: "Feste",
  remarks: "Nobody was home to do my back. I'll add those on Sunday.",
  unit: :centimeters,
  figures: "54 32 84 44 - 67 91  - 31 23.5 54.5 25  159 - 98 -  55 43 25 73",
}

pub data Cut { part: Str, garment: Str, measures: List<Measure> }

pub const cuts: List<Cut> = [
  Cut { part: "Olivia", garment: "Mourning gown", measures: [:chest, :waist, :nape_to_floor] },
  Cut { part: "Viola", garment: "Doublet", measures: [:chest, :waist, :whole_arm] },
  Cut { part: "Viola", garment: "Breeches", measures: [:waist, :hips, :rise] },
  Cut { part: "Viola", garment: "Page's cap", measures: [:head] },
]
