// The questions on a sheet, in the order that they're asked.
import ./lengths { Length }

pub table Section | title: Str {
  body            | "Around the body"
  arm             | "Shoulders and arm"
  back            | "Top to toe"
  leg             | "Legs"
}

// `usual_cm` takes in nearly everyone from a child of six to a very large adult.
pub table Measure   | section: Section | label: Str          | usual_cm: (Int, Int) {
  head              | :body            | "Head"              | (48, 66)
  neck              | :body            | "Neck"              | (24, 56)
  chest             | :body            | "Chest"             | (56, 160)
  chest_front       | :body            | "Chest front"       | (27, 90)
  chest_back        | :body            | "Chest back"        | (26, 78)
  waist             | :body            | "Waist"             | (50, 160)
  hips              | :body            | "Hips"              | (58, 170)
  shoulders         | :arm             | "Across shoulders"  | (25, 60)
  shoulder_to_elbow | :arm             | "Shoulder to elbow" | (20, 44)
  elbow_to_wrist    | :arm             | "Elbow to wrist"    | (15, 35)
  whole_arm         | :arm             | "Whole arm"         | (36, 76)
  upper_arm         | :arm             | "Upper arm"         | (16, 55)
  height            | :back            | "Height"            | (105, 215)
  nape_to_waist     | :back            | "Nape to waist"     | (24, 58)
  waist_to_floor    | :back            | "Waist to floor"    | (62, 135)
  nape_to_floor     | :back            | "Nape to floor"     | (88, 190)
  waist_to_knee     | :leg             | "Waist to knee"     | (34, 75)
  knee_to_floor     | :leg             | "Knee to floor"     | (27, 64)
  rise              | :leg             | "Rise"              | (16, 38)
  inside_leg        | :leg             | "Inside leg"        | (44, 102)
}

// The number that's printed beside its line, and on its tape in the drawing.
pub fn Measure.number(self) -> Int { Int(self) + 1 }

pub fn Section.measures(self) -> List<Measure> { Measure.all.filter(it => it.section == self) }

// In nanometers.
pub fn Measure.usual_range(self) -> (Int, Int) {
  (@usual_cm.0 * 10_000_000, @usual_cm.1 * 10_000_000)
}

pub fn Measure.is_usual(self, length: Length) -> Bool {
  (least, most) = @usual_range()
  least <= length.nanometers() <= most
}

pub table Measure.instructions(self) -> Str {
  :head              => "Around the forehead, just above the ears."
  :neck              => "Where a collar sits, with a finger under the tape."
  :chest             => "All the way around the fullest part, arms down."
  :chest_front       => "At that level, side seam to side seam across the front."
  :chest_back        => "The same across the back."
  :waist             => "Around the string, breathing normally."
  :hips              => "Around the fullest part of the seat, feet together."
  :shoulders         => "Across the back, from one shoulder bone to the other."
  :shoulder_to_elbow => "Hand on hip. Shoulder bone to the point of the elbow."
  :elbow_to_wrist    => "Point of the elbow to the wrist bone."
  :whole_arm         => "Shoulder bone to wrist bone, over the bent elbow."
  :upper_arm         => "Around the fullest part, with the arm relaxed."
  :height            => "Barefoot, with your back to a wall."
  :nape_to_waist     => "From the bump at the base of the neck to the string."
  :waist_to_floor    => "From the string straight down to the floor."
  :nape_to_floor     => "From the same bump straight down to the floor."
  :waist_to_knee     => "Down your side, from the string to mid-kneecap."
  :knee_to_floor     => "From mid-kneecap to the floor."
  :rise              => "Sit on a hard chair. From the string down to the seat."
  :inside_leg        => "Standing, from the crotch straight down to the floor."
}

// One answer on a form.
pub data Entry { measure: Measure, length: Length }
