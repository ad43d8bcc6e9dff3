// Explains the line with a short story, which is played by the same code that the server runs.
import icons { Icon }
import ../../share/board { Board }
import ../../share/line { Line }
import ../../share/seating { Terms }
import ./layout { Shell }
import ./seat_map { SeatMap }
import ./waiting_line { WaitingLine }

// In each scene, one patron cancels.
data Scene { leaver: Text?, caption: Text }

const scenes: List<Scene> = [
  Scene {
    leaver: none,
    caption: "The workshop is full. Your party of 5 is first in line, and the limit is 2 passes.",
  },
  Scene {
    leaver: "ann",
    caption: "Two people cancel. Your party doesn't fit, so the pair behind you gets the seats. That's your first pass.",
  },
  Scene {
    leaver: "bo",
    caption: "One more cancels, and someone on their own gets that seat. That's your second pass, and your last.",
  },
  Scene {
    leaver: "cy",
    caption: "Three people cancel. The party of 3 would fit, but nobody can pass you now, so the seats are saved for you.",
  },
  Scene {
    leaver: "di",
    caption: "Two more cancel, which makes five seats. Your whole party is in, together.",
  },
]

// Returns the board as it is at the end of a scene.
fn board_after(scene: Int) -> Board {
  play_through(scene) catch _ { panic("every step of the story is allowed") }
}

fn play_through(scene: Int) -> Board {
  var line = Line { terms: Terms { seats: 8, pass_limit: 2 } }
  seated = [("ann", 2), ("bo", 1), ("cy", 3), ("di", 2)]
  waiting = [("you", 5), ("ed", 2), ("flo", 1), ("gus", 3)]
  for (name, size) in seated[..] + waiting { line = line.after_joining(name, size) }
  for leaver in scenes[..scene + 1].filter_map(it => it.leaver) {
    line = line.after_leaving(leaver)
  }

  Board(line, "you")
}

view HowItWorksScreen() at "/how-it-works" in Shell {
  <title>"How the line works"</title>
  <hgroup>
    <h1>"How the line works"</h1>
    <p>
      "It keeps the seats filled, without leaving big families waiting while everyone else goes by."
    </p>
  </hgroup>
  <div class="explainer">
    <ul class="promises">
      <li>
        <Icon name={icons.users} class="mark"/>
        <h2>"You stay together"</h2>
        <p>"Your party gets all of its seats at once, or it keeps waiting."</p>
      </li>
      <li>
        <Icon name={icons.redo} class="mark"/>
        <h2>"Every pass is counted"</h2>
        <p>
          "If too few seats open up for you, a smaller party behind you may take them. Each workshop limits how often."
        </p>
      </li>
      <li>
        <Icon name={icons.armchair} class="mark"/>
        <h2>"Then we save seats for you"</h2>
        <p>"At the limit, nobody else can pass you. Seats are saved up until you all fit."</p>
      </li>
      <li>
        <Icon name={icons.ticket} class="mark"/>
        <h2>"Your party is yours"</h2>
        <p>
          "Only you can change its size. A smaller party keeps its place, and a larger one goes to the back."
        </p>
      </li>
      <li>
        <Icon name={icons.door_open} class="mark"/>
        <h2>"Check in by the start"</h2>
        <p>
          "The door opens an hour before. At last call, the seats of parties that haven't come go to the line. So if you're waiting, you may come, check in and stand by."
        </p>
      </li>
    </ul>
    <Story/>
  </div>
}

view Story() {
  var scene = 0
  live board = board_after(@scene)

  <div class="card stack">
    <div class="row">
      <h2>"An example"</h2>
      <span class="muted end">"{@scene + 1} of {scenes.size}"</span>
      <button class="primary" on.click={@scene = (@scene + 1) % scenes.size}>
        if @scene + 1 == scenes.size { "Start over" } else { "Next" }
      </button>
    </div>
    <p class="caption" role="status">{scenes[@scene].caption}</p>
    <SeatMap board={@board}/>
    <WaitingLine board={@board}/>
  </div>
}
