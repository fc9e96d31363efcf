// The line figure that shows where the tape goes. The body stands in a box of 240 by 440.
import ../../share/measures { Measure, Section }

// One side of the body is a shoulder, an arm and a flank. The other side is drawn in a mirror.
const shoulder = "M129 66C129 74 129 78 132 81C140 86 152 88 160 92"

const hanging_arm = "C168 96 170 106 172 118C174 134 178 148 181 162C186 178 189 200 192 218"
  + "C197 224 201 234 199 244C198 251 191 252 188 246C185 239 182 230 182 221"
  + "C177 204 168 184 164 167C160 152 156 138 153 122"

const hand_on_hip = "C169 95 176 104 183 114C191 125 200 136 206 147Q209 152 205 157"
  + "C195 170 181 184 169 194C166 202 158 208 149 208C143 207 142 201 146 197"
  + "C151 192 156 189 162 186C170 174 179 161 187 151C176 143 163 133 153 122"

const flank = "C152 140 147 156 146 172C147 186 157 200 157 220"
  + "C157 250 151 280 149 305C152 330 150 350 143 398C144 406 152 412 152 417"
  + "C152 421 132 421 130 418C129 412 131 405 131 398C130 370 125 340 128 305"
  + "C127 280 123 255 122 234L120 232"

// The arm's length is taken over a bent elbow. The other arm hangs, for the tape around it.
fn right_arm(section: Section) -> Str {
  if section is :arm { hand_on_hip } else { hanging_arm }
}

// `tag` is where the tape's number goes.
data Tape { path: Text, tag: (Int, Int) }

fn ring(x: Int, y: Int, radius: Int) -> Text {
  "M{x - radius} {y}a{radius} 4 0 0 0 {2 * radius} 0a{radius} 4 0 0 0 {-2 * radius} 0"
}

fn drop(x: Int, top: Int, bottom: Int) -> Text { "M{x - 3} {top}h6m-3 0V{bottom}m-3 0h6" }

table tape(measure: Measure) -> Tape {
  :head              => Tape { path: ring(120, 38, 19), tag: (152, 38) }
  :neck              => Tape { path: ring(120, 77, 11), tag: (145, 71) }
  :chest             => Tape { path: ring(120, 127, 34), tag: (120, 131) }
  :chest_front       => Tape { path: "M194 76a27 18 0 0 0 54 0", tag: (221, 95) }
  :chest_back        => Tape { path: "M194 70a27 18 0 0 1 54 0", tag: (221, 51) }
  :waist             => Tape { path: ring(120, 172, 27), tag: (120, 176) }
  :hips              => Tape { path: ring(120, 215, 38), tag: (120, 219) }
  :shoulders         => Tape { path: "M80 93Q120 83 160 93", tag: (120, 100) }
  :shoulder_to_elbow => Tape { path: "M165 89Q176 95 187 111T211 149", tag: (185, 108) }
  :elbow_to_wrist    => Tape { path: "M211 155Q195 177 172 198", tag: (192, 178) }
  :whole_arm         => Tape { path: "M173 78Q187 86 198 103T224 147Q227 152 224 158Q206 185 182 208", tag: (226, 152) }
  :upper_arm         => Tape { path: ring(75, 134, 11), tag: (51, 132) }
  :height            => Tape { path: drop(216, 20, 420), tag: (216, 130) }
  :nape_to_waist     => Tape { path: drop(120, 80, 172), tag: (120, 126) }
  :waist_to_floor    => Tape { path: drop(120, 176, 420), tag: (120, 206) }
  :nape_to_floor     => Tape { path: drop(24, 80, 420), tag: (24, 290) }
  :waist_to_knee     => Tape { path: "M151 172C153 186 162 200 162 220S156 280 155 302", tag: (173, 266) }
  :knee_to_floor     => Tape { path: drop(159, 308, 420), tag: (174, 360) }
  :rise              => Tape { path: "M89 172C87 186 77 200 78 232", tag: (96, 205) }
  :inside_leg        => Tape { path: drop(120, 236, 420), tag: (120, 372) }
}

table view_box(section: Section) -> Str {
  :body => "34 8 226 252"
  :arm  => "20 8 226 252"
  :back => "0 8 240 424"
  :leg  => "7 150 226 280"
}

// The faint lines that carry a level across to its tape.
table guides(section: Section) -> Str {
  :body => ""
  :arm  => "M120 82V172"
  :back => "M120 20H216M24 80H120M94 174H146M14 420H226"
  :leg  => "M89 172H151M88 305H160M66 420H174"
}

pub view Drawing(section: Section, shown: [Measure], active: Measure?, circled: [Measure]) {
  has_inset = shown.has(:chest_front) or shown.has(:chest_back)

  <figure class={section.name}>
    <svg viewBox={view_box(section)} role="img" aria-label="Where the tape goes: {section.title}">
      <g class="outline">
        <ellipse cx="120" cy="45" rx="18" ry="25"/>
        <path d="{shoulder}{right_arm(section)}{flank}"/>
        <path d="{shoulder}{hanging_arm}{flank}" transform="translate(240 0) scale(-1 1)"/>
        if has_inset { <ellipse cx="221" cy="73" rx="22" ry="15"/> }
      </g>
      if has_inset { <text class="inset" x="221" y="32">"from above"</text> }
      <path class="guide" d={guides(section)}/>
      for measure in shown {
        Tape { path, tag } = tape(measure)
        <g class="tape" class.active={active == measure} class.doubted={circled.has(measure)}>
          <path class="edge" d={path}/>
          <path class="band" d={path}/>
          <circle cx={tag.0} cy={tag.1} r={if section is :back { 13 } else { 9 }}/>
          <text x={tag.0} y={tag.1}>"{measure.number()}"</text>
        </g>
      }
    </svg>
    <figcaption>
      if section is :arm | :back { "From behind" } else { "From the front" }
    </figcaption>
  </figure>
}
