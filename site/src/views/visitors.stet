// Three made-up guests, whose answers can be borrowed to see what the family would say.
import avatar { Avatar }
import ../adviser
import ../clock
import ../guest
import ../rules/answers { Answers }
import ../rules/dates { days_after }
import ../rules/diary { Diary, Night }

// Their nights start with tonight.
data Visitor { key name: Text, story: Text, nights: List<Night>, days_to_flight: Int }

const visitors: List<Visitor> = [
  Visitor {
    name: "Ingrid",
    story: "Took it steadily, and has ten days until her flight.",
    nights: [
      Night { lodge: :seto_gompa, minutes: 240 },
      Night { lodge: :dobhan, minutes: 120 },
      Night { lodge: :okharbot },
    ],
    days_to_flight: 10,
  },
  Visitor {
    name: "Tomás",
    story: "Has raced up to 3,900 m, and wants to keep going.",
    nights: [
      Night { lodge: :nak_kharka, minutes: 225 },
      Night { lodge: :seto_gompa, minutes: 210 },
      Night { lodge: :dobhan },
    ],
    days_to_flight: 9,
  },
  Visitor {
    name: "Mei",
    story: "Stops for every photograph, and flies in a week.",
    nights: [
      Night { lodge: :bhojpatra, minutes: 195 },
      Night { lodge: :seto_gompa, minutes: 315 },
      Night { lodge: :dobhan },
    ],
    days_to_flight: 7,
  },
]

pub view Visitors() {
  <div class="stack visitors">
    <h3>"Not on the trail? Ask for one of tonight's other guests."</h3>
    <div class="bench">
      for visitor in visitors {
        <button class="plain" aria-label="Ask for {visitor.name}" on.click={ask_for(visitor)}>
          <Avatar name={visitor.name}/>
          <span><strong>{visitor.name}</strong> {visitor.story}</span>
        </button>
      }
    </div>
  </div>
}

fn ask_for(visitor: Visitor) {
  clock.catch_up()
  today = clock.today
  var diary = Diary()

  // Setting a lodge forgets the time of the walk after it, so this starts with the oldest night.
  for nights_ago, night in reverse visitor.nights {
    date = days_after(today, -nights_ago)
    diary.set_lodge(date, night.lodge)
    diary.set_minutes(date, night.minutes)
  }

  flight = days_after(today, visitor.days_to_flight)
  guest.fill_trek(Answers { ..guest.answers, diary, flight })
  if adviser.advice == :ask(:health) { Window.focus("all-well") }
}
