// The line figure that shows where the tape goes. The body stands in a box of 240 by 440.
import ../../share/measures { Measure, Section }

// One side of the body, from the neck to the crotch. The other side is its mirror image.
const half_outline = "M129 66C129 74 129 78 132 81C140 86 152 88 160 92C168 96 170 106 172 118"
  + "C174 134 178 148 181 162C186 178 189 200 192 218C197 224 201 234 199 244"
  + "C198 251 191 252 188 246C185 239 182 230 182 221C177 204 168 184 164 167"
  + "C160 152 156 138 153 122C152 140 147 156 146 172C147 186 157 200 157 220"
  + "C157 250 151 280 149 305C152 330 150 350 143 398C144 406 152 412 152 417"
  + "C152 421 132 421 130 418C129 412 131 405 131 398C130 370 125 340 128 305"
  + "C127 280 123 255 122 234L120 232"

// `tag` is where the tape's number goes.
data Tape { path: Text, tag: (Int, Int) }

fn ring(x: Int, y: Int, radius: Int) -> Text {
  "M{x - radius} {y}a{radius} 4 0 0 0 {2 * radius} 0a{radius} 4 0 0 0 {-2 * radius} 0"
}

fn drop(x: Int, top: Int, bottom: Int) -> Text { "M{x - 3} {top}h6m-3 0V{bottom}m-3 0h6" }

table tape(measure: Measure) -> Tape {
  :head              => Tape { path: ring(120, 38, 19), tag: (152, 38) }
  :neck              => Tape { path: ring(120, 77, 11), tag: (145, 71) }
  :chest             => Tape { path: ring(120, 127, 34), tag: (120, 131) }
  :chest_front       => Tape { path: "M194 76a27 18 0 0 0 54 0", tag: (221, 95) }
  :chest_back        => Tape { path: "M194 70a27 18 0 0 1 54 0", tag: (221, 51) }
  :waist             => Tape { path: ring(120, 172, 27), tag: (120, 176) }
  :hips              => Tape { path: ring(120, 215, 38), tag: (120, 219) }
  :shoulders         => Tape { path: "M80 93Q120 83 160 93", tag: (120, 100) }
  :shoulder_to_elbow => Tape { path: "M167 90Q175 96 177 116T186 159", tag: (192, 122) }
  :elbow_to_wrist    => Tape { path: "M187 165L197 216", tag: (206, 188) }
  :whole_arm         => Tape { path: "M73 90Q65 96 63 116T54 160L43 216", tag: (42, 150) }
  :upper_arm         => Tape { path: ring(165, 134, 11), tag: (142, 134) }
  :height            => Tape { path: drop(216, 20, 420), tag: (216, 130) }
  :nape_to_waist     => Tape { path: drop(120, 80, 172), tag: (120, 126) }
  :waist_to_floor    => Tape { path: drop(120, 176, 420), tag: (120, 206) }
  :nape_to_floor     => Tape { path: drop(24, 80, 420), tag: (24, 290) }
  :waist_to_knee     => Tape { path: "M151 172C153 186 162 200 162 220S156 280 155 302", tag: (173, 266) }
  :knee_to_floor     => Tape { path: drop(159, 308, 420), tag: (174, 360) }
  :rise              => Tape { path: "M89 172C87 186 77 200 78 232", tag: (96, 205) }
  :inside_leg        => Tape { path: drop(120, 236, 420), tag: (120, 372) }
}

table view_box(section: Section) -> Str {
  :body => "34 8 226 252"
  :arm  => "12 8 226 252"
  :back => "0 8 240 424"
  :leg  => "7 150 226 280"
}

// The faint lines that carry a level across to its tape.
table guides(section: Section) -> Str {
  :body => ""
  :arm  => "M120 82V172"
  :back => "M120 20H216M24 80H120M94 174H146M14 420H226"
  :leg  => "M89 172H151M88 305H160M66 420H174"
}

pub view Drawing(section: Section, shown: [Measure], active: Measure?, circled: [Measure]) {
  has_inset = shown.has(:chest_front) or shown.has(:chest_back)

  <figure class={section.name}>
    <svg viewBox={view_box(section)} role="img" aria-label="Where the tape goes: {section.title}">
      <g class="outline">
        <ellipse cx="120" cy="45" rx="18" ry="25"/>
        <path d={half_outline}/>
        <path d={half_outline} transform="translate(240 0) scale(-1 1)"/>
        if has_inset { <ellipse cx="221" cy="73" rx="22" ry="15"/> }
      </g>
      if has_inset { <text class="inset" x="221" y="32">"from above"</text> }
      <path class="guide" d={guides(section)}/>
      for measure in shown {
        Tape { path, tag } = tape(measure)
        <g class="tape" class.active={active == measure} class.doubted={circled.has(measure)}>
          <path class="edge" d={path}/>
          <path class="band" d={path}/>
          <circle cx={tag.0} cy={tag.1} r={if section is :back { 13 } else { 9 }}/>
          <text x={tag.0} y={tag.1}>"{measure.number()}"</text>
        </g>
      }
    </svg>
    <figcaption>
      if section is :arm | :back { "From behind" } else { "From the front" }
    </figcaption>
  </figure>
}
