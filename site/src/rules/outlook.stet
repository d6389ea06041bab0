// What each way to the airstrip holds for a guest, and the verdict that follows from the two.
import time { Date }
import ./rest { is_rest_due }
import ./search { Prospect }
import ./trail { Way }
import ./trip { Trip }

pub type Outlook {
  pub readonly trip: Trip,
  pub readonly flight: Date,
  pub readonly pass: Prospect,
  pub readonly lower: Prospect,
}
  claim @trip.tonight() != trail.airstrip
  claim if @pass is :fits(itinerary, _) { itinerary.trip == @trip and itinerary.flight == @flight }
  claim if @lower is :fits(itinerary, _) { itinerary.trip == @trip and itinerary.flight == @flight }
  // A way that is called too long needs more days than are left.
  claim if @pass is :too_long(needed) { needed > @trip.days_before(@flight) }
  claim if @lower is :too_long(needed) { needed > @trip.days_before(@flight) }
  // Only the pass is called closed, and only if a notice says so until further notice.
  claim if @pass is :closed(from) { @trip.news.closed_from() == from }
  claim @lower is not :closed(_)

pub fn Outlook.of(trip: Trip, flight: Date) -> Outlook {
  proved require trip.tonight() != trail.airstrip

  Outlook {
    trip,
    flight,
    pass: search.prospect(trip, flight, :over_pass),
    lower: search.prospect(trip, flight, :lower_loop),
  }
}

pub fn Outlook.prospect(self, way: Way) -> read Prospect {
  if way == :over_pass { @pass } else { @lower }
}

pub fn Outlook.is_beyond_pass(self) -> Bool { @trip.tonight().is_beyond_pass() }

pub type Verdict =
  | go_on
  | head_back
  | rest
  | wait
  | lower_loop
  | walk_down
  | move_flight
  | find_a_pony

pub fn Outlook.verdict(self) -> Verdict {
  claim (result is :go_on | :head_back | :rest | :wait | :walk_down) == (@pass is :fits(_, _))
  claim (result == :lower_loop) == (@pass is not :fits(_, _) and @lower is :fits(_, _))

  spec is_on_loop = @trip.tonight() is :gurans_danda | :mahabhir | :kodobari
  spec is_beyond_pass = @trip.tonight() is :chiso_pani | :marpo | :syaubari
  spec stays = @pass is :fits(plan, _) and plan.days[0].walk.to == @trip.tonight()
  spec has_to_rest = is_rest_due(@trip.beds, @trip.limits) and not is_beyond_pass
  claim (result == :rest) == (stays and has_to_rest)
  claim (result == :wait) == (stays and not has_to_rest)

  spec walks_for_pass = @pass is :fits(plan, _) and plan.days[0].kind == :walking
  claim (result == :head_back) == (walks_for_pass and is_on_loop)
  claim (result == :walk_down) == (walks_for_pass and is_beyond_pass)
  claim (result == :go_on) == (walks_for_pass and not is_on_loop and not is_beyond_pass)

  // A later flight only helps if some way lacks nothing but days.
  spec has_plan = @pass is :fits(_, _) or @lower is :fits(_, _)
  spec lacks_days = @pass is :too_long(_) or @lower is :too_long(_)
  claim (result == :move_flight) == (not has_plan and lacks_days)
  claim (result == :find_a_pony) == (not has_plan and not lacks_days)

  if @pass is :fits(itinerary, _) {
    if itinerary.tomorrow().kind == :rest { return :rest }
    if itinerary.tomorrow().kind == :wait { return :wait }

    // From the lower loop, the only way to the pass is back through the fork.
    if @trip.tonight().stretch == :foothills { return :head_back }
    return if @is_beyond_pass() { :walk_down } else { :go_on }
  }

  if @lower is :fits(_, _) { return :lower_loop }
  if @pass is :too_long(_) or @lower is :too_long(_) { :move_flight } else { :find_a_pony }
}

// The way that the page shows under its verdict.
pub fn Outlook.advised_way(self) -> Way {
  spec shown = @prospect(result)
  claim match @verdict() {
    :go_on | :head_back | :rest | :wait | :walk_down => result == :over_pass and shown == @pass
    :lower_loop => result == :lower_loop and shown == @lower
    :move_flight => shown is :too_long(_)
    :find_a_pony => shown is :too_hard(_)
  }

  // If neither way fits, it's the one that moves the flight least.
  claim every way: Way {
    if shown is :too_long(least) and @prospect(way) is :too_long(needed) { least <= needed }
  }

  match (@pass, @lower) {
    (:closed(_), _) => :lower_loop
    (:fits(_, _), _) | (_, :too_hard(_)) => :over_pass
    (:too_long(over), :too_long(around)) if over <= around => :over_pass
    else => :lower_loop
  }
}
