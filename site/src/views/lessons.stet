// What each lesson says, and the miniature that shows a newcomer what they're building.
import ../drawing/camera { Camera }
import ../drawing/layout { Layout }
import ../finale { flights_a_second }
import ../motion { keep_moving, prefers_stillness }
import ../rules/grid { Court }
import ../rules/levels { first_level }
import ./building { Building, Plinth }
import ./monks { Monks }

data Lesson { title: Text, idea: Text, advice: Text }

const lessons: List<Lesson> = [
  Lesson {
    title: "Climb for ever",
    idea: "Walk round a real courtyard and you end no higher than you began. Here, a court’s clue says how much higher you are after one clockwise lap. A flight of stairs counts +1 going up, −1 going down, or 0 if it’s level.",
    advice: "This court gains +4, so all four flights must climb. Drag clockwise along the dashed walkways, or tap each one until its arrow points clockwise. Arrows point uphill.",
  },
  Lesson {
    title: "Up for one, down for the other",
    idea: "Two courts walk the flight between them in opposite directions. If it climbs for one of them, it descends for the other.",
    advice: "Build the +4 court first. The flight that they share then counts −1 for its neighbor, which has three flights left to reach +2.",
  },
  Lesson {
    title: "Peaks and pits",
    idea: "A gold star is a peak, and every flight descends from it. A blue well is a pit, and every flight climbs out of it.",
    advice: "Tap a mark to set its flights, and then work round the courts. One flight here is level, which takes three taps.",
  },
  Lesson {
    title: "The lasso",
    idea: "Neither court settles anything alone. But the flight between them cancels out, so a lap round both must gain 3 +\u{a0}3, and it has only six flights.",
    advice: "Drag from one clue to the other to lasso them. Then see what’s left for the flight in the middle.",
  },
  Lesson {
    title: "Find the taut rope",
    idea: "A rope is taut when its open flights have no choice: they must all climb, or all descend, or there’s only one left. Big clues of the same sign are a good place to look.",
    advice: "Start at the peak, and then try a lasso of three courts. If you’re stuck, Hint throws the smallest one that works.",
  },
]

pub view LessonNote(number: Int) {
  live lesson = lessons[number - 1]

  <section class="note lesson">
    if number == 1 { <Miniature/> }
    <h2>{@lesson.title}</h2>
    <p>{@lesson.idea}</p>
    <p class="task">{@lesson.advice}</p>
  </section>
}

const endless = first_level.puzzle()
const corner_view = Camera { grid: endless.plan.grid, tilt: 1.0 }
const steep = Layout.of(endless.plan.grid, endless.answer).in_high_relief()
const lap = Court { row: 0, column: 0 }.lap()

view Miniature() {
  var walked = 0.0

  task march {
    if not prefers_stillness() {
      await keep_moving(seconds => @walked += seconds * flights_a_second)
    }
  }

  <svg
    class="miniature"
    viewBox={corner_view.frame().view_box()}
    role="img"
    aria-label="Monks climb a square of stairs that has no top"
  >
    <g transform={corner_view.transform()}>
      <Plinth layout={steep} height={corner_view.plinth_height()}/>
      <Building plan={endless.plan} stairs={endless.answer} layout={steep}/>
    </g>
    <Monks camera={corner_view} layout={steep} circuit={lap} walked={@walked}/>
  </svg>
}
