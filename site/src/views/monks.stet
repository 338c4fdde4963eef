// The procession. Monks stand upright on the screen, so they're drawn outside the camera's
// transform.
import ../drawing/camera { Camera }
import ../drawing/layout { Layout }
import ../drawing/point { Point }
import ../drawing/procession { procession, trail }
import ../rules/grid { Walk }

pub view Monks(camera: Camera, layout: Layout, circuit: [Walk], walked: F64) {
  live route = trail(layout, circuit)
  live far_to_near =
    procession(layout, circuit, walked).sorted_by(monk => monk.feet.x + monk.feet.y)

  <g class="monks" aria-hidden="true">
    <path class="footprints" d={@route} transform={camera.transform()}/>
    for i, monk in @far_to_near key i {
      <Monk feet={camera.project(monk.feet)} faces_left={camera.project(monk.heading).x < 0.0}/>
    }
  </g>
}

view Monk(feet: Point, faces_left: Bool) {
  // The sway follows the ground that's covered, so a monk at rest keeps still.
  live sway = 4.0 + 2.5 * (feet.x * 0.55).sin()

  <g class="monk" transform="translate({feet.svg()}) scale({if faces_left { -1 } else { 1 }} 1)">
    <ellipse class="lamplight" cx="5" rx="16" ry="8"/>
    <g transform="rotate({@sway.to_fixed(1)})">
      <path
        class="robe"
        d="M-7.5 0Q-8 -14 -4.5 -20Q-5.5 -26 -3 -32.5Q3 -31 5.2 -27Q7 -22 4 -19L10 -15L9 -12L5 -12.5L7 0Q0 3.5 -7.5 0Z"
      />
      <path class="face" d="M1.5 -27.5Q5.8 -26 4 -21Q0.5 -22 1.5 -27.5Z"/>
      <path class="cord" d="M-6 -11.5Q0 -9.5 5 -11.5M10 -14V-10"/>
      <circle class="halo" cx="10" cy="-8" r="5.5"/>
      <circle class="lamp" cx="10" cy="-8" r="2.4"/>
    </g>
  </g>
}
