// Which way the table and the picture show. The guest may look at one other than the way that's
// advised, until the advice changes.
import ../adviser
import ../rules/trail { Way }

var chosen: Way? = none

pub live way: Way = match adviser.advice {
  :plan(outlook) => @chosen else outlook.advised_way()
  else => :over_pass
}

pub fn look_at(other: Way) { @chosen = other }

task return_to_the_advised_way {
  restart on adviser.advice

  @chosen = none
}
