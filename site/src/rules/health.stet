// How the party feels, and where help is.
import json { Json }
import time { Date }
import ./limits { thin_air }
import ./trail { Place, Step, leg_minutes }
import ./walks { Walk }

// The dangerous ones are signs of fluid on the lungs or the brain.
pub table Symptom | title: Str                      | is_dangerous: Bool {
  headache        | "Headache"                      | false
  nausea          | "Nausea or no appetite"         | false
  dizziness       | "Dizziness"                     | false
  exhaustion      | "Unusual tiredness"             | false
  breathless      | "Breathless while resting"      | true
  unsteady        | "Can't walk in a straight line" | true
  confused        | "Confused or hard to wake"      | true
  wet_cough       | "Wet cough or blue lips"        | true
}

type Report = unasked | well(on: Date) | ill(symptoms: List<Symptom>)

// Feeling well only counts on the day that it's said. A report of illness stands until it is
// withdrawn, and it needs no symptom.
pub type Health { report: Report = :unasked }
  claim every method {
    if old @is_ill() { @is_ill() }
  }

pub Health is Json

pub fn Health.new() -> Health { Health {} }

pub fn Health.ill() -> Health { Health { report: :ill([]) } }

pub fn Health.is_ill(self) -> Bool { @report is :ill(_) }

pub fn Health.is_well_on(self, date: Date) -> Bool { @report == :well(date) }

pub fn Health.symptoms(self) -> List<Symptom> {
  :ill(symptoms) = @report else return []
  symptoms
}

pub fn Health.is_emergency(self) -> Bool { @symptoms().any(symptom => symptom.is_dangerous) }

// Another tab may have reported illness a moment ago, and this doesn't overrule it.
pub fn Health.report_well(edit self, today: Date) {
  claim if old @is_ill() { @is_ill() } else { @is_well_on(today) }

  if not @is_ill() { @report = :well(today) }
}

// The next guest has to be asked afresh, but clearing the page doesn't withdraw a report.
pub fn Health.ask_again(edit self) {
  claim @is_ill() == old @is_ill()
  claim every date: Date { not @is_well_on(date) }

  if not @is_ill() { @report = :unasked }
}

pub fn Health.report_ill(edit self) {
  claim @is_ill() and @symptoms() == old @symptoms()

  @report = :ill(@symptoms())
}

pub fn Health.set_symptom(edit self, symptom: Symptom, is_felt: Bool) {
  claim @is_ill() and @symptoms().has(symptom) == is_felt
  claim every other in old @symptoms() { other == symptom or @symptoms().has(other) }

  var symptoms = @symptoms().filter(other => other != symptom)
  if is_felt { symptoms.push(symptom) }
  @report = :ill(symptoms)
}

// Whether this says all that the other does about an illness.
pub fn Health.covers(self, other: Health) -> Bool {
  not other.is_ill() or (@is_ill() and other.symptoms().all(symptom => @symptoms().has(symptom)))
}

// Adds another report of illness to this one.
pub fn Health.include(edit self, other: Health) {
  claim @covers(other) and @covers(old self)

  if not other.is_ill() { return }

  felt = @symptoms()
  @report = :ill(felt + other.symptoms().filter(symptom => not felt.has(symptom)))
}

// Where the first health post is, from the lodge that someone is at.
pub type Post = here | below | here_but_too_high

// The walk ends at the post that they should go to. It goes nowhere if that's here.
pub data WayToHelp { post: Post, walk: Walk }

// In an emergency nobody stays in thin air, even at a lodge that has a post.
pub fn Health.way_to_help(self, from: Place) -> WayToHelp {
  spec walk = result.walk
  claim walk.from == from and walk.to.has_health_post
  claim every i in 1..walk.path.size { walk.path[i].height < walk.path[i - 1].height }

  spec has_to_leave = @is_emergency() and from.height > 3000
  claim if has_to_leave { walk.to.height < from.height }

  // Nobody is sent past one post to another, except from one that they have to leave.
  claim every i in 0..walk.path.size - 1 {
    not walk.path[i].has_health_post or (i == 0 and has_to_leave)
  }

  // What they're told of the post agrees with the lodge, and with the walk.
  claim (result.post == :below) == not from.has_health_post
  claim (result.post == :here_but_too_high) == (from.has_health_post and has_to_leave)
  claim (result.post == :here) == (walk.to == from)

  claim terminates
  claim never panics

  if not from.has_health_post {
    return WayToHelp { post: :below, walk: walk_to_post_below(from) }
  }

  if @is_emergency() and from.height > thin_air {
    return WayToHelp { post: :here_but_too_high, walk: walk_to_post_below(from) }
  }

  WayToHelp { post: :here, walk: Walk.staying_at(from) }
}

// The walk to the first health post below a place. It goes nowhere if no step leads down.
pub fn walk_to_post_below(from: Place) -> Walk {
  var walk = Walk.staying_at(from)
  while walk.is_stay() or not walk.to.has_health_post {
    decreases walk.to.height

    walk.extend(step_down(walk.to) else break)
  }

  walk
}

fn step_down(from: Place) -> Step? {
  claim if result is some(step) {
    step.to.height < from.height and leg_minutes(from, step.to) == step.minutes
  } else {
    from.has_health_post and from.height <= 3000
  }

  trail.steps_from(from).first_where(step => step.to.height < from.height)
}

test "there is a health post at or below every lodge" {
  for place in Place.all {
    expect Health.ill().way_to_help(place).walk.to.has_health_post
  }
}

test "help is never over the pass or up the valley, even where that is nearer" {
  expect Health.ill().way_to_help(:high_camp).walk.path
    == [:high_camp, :phedi, :dhunga_odar, :nilo_tal]
  expect Health.ill().way_to_help(:nak_kharka).walk.to == :seto_gompa
  expect Health.ill().way_to_help(:chiso_pani).walk.to == :marpo
  expect Health.ill().way_to_help(:mahabhir).walk.to == :hawa_tar
}

test "unticking the last symptom doesn't withdraw the report" {
  var health = Health()
  health.set_symptom(:unsteady, true)
  expect health.is_emergency()
  health.set_symptom(:unsteady, false)
  expect health.is_ill() and not health.is_emergency()
}
