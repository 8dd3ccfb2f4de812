// What a tick or a wave may do to the order of the cars. `Round.step` and `Round.wave` claim these,
// and none of it runs.
import ./procession { is_driven_on, numbers, spends_patience }
import ./traffic { Traffic, times_listed }

// Newcomers have been added at the back of the queue, and nothing else has changed.
pub spec fn only_joins(before: Traffic, after: Traffic) -> Bool {
  after.queue.size >= before.queue.size
    and after.queue[..before.queue.size] == before.queue
    and identical(after.passing, before.passing)
    and identical(after.past, before.past)
    and identical(after.lane, before.lane)
    and identical(after.oncoming, before.oncoming)
    and after.truck == before.truck
    and after.now == before.now
}

// Each car in the queue has either driven on in it, at the usual cost in patience, or has just
// pulled out from where it was.
pub spec fn leaves_queue_only_to_pass(before: Traffic, after: Traffic) -> Bool {
  every car in before.queue {
    (any moved in after.queue {
      is_driven_on(car, moved) and spends_patience(car, moved, after.truck)
    }) or any pass in after.passing { pass.car == car and pass.start == before.now }
  }
}

pub spec fn starts_only_fair_passes(before: Traffic, after: Traffic, is_holding: Bool) -> Bool {
  every pass in after.passing {
    before.passing.has(pass) or before.may_begin(pass, is_holding)
  }
}

// The first driver has just pulled out round the parked truck. Nothing else has changed.
pub spec fn pulls_out_first_driver(before: Traffic, after: Traffic) -> Bool {
  before.queue.first() is some(driver)
    and after.passing.last() is some(pass)
    and pass.car == driver
    and pass.start == before.now
    and pass.truck_limit == before.truck.nose
    and after.queue == before.queue[1..]
    and after.passing == before.passing + [pass]
    and identical(after.past, before.past)
    and identical(after.lane, before.lane)
    and identical(after.oncoming, before.oncoming)
    and after.truck == before.truck
    and after.now == before.now
}

// A pass goes on as planned until its last tick, which puts its car last among those that are past.
pub spec fn gets_past_only_by_finishing(before: Traffic, after: Traffic) -> Bool {
  (every pass in before.passing { pass.end() == after.now or after.passing.has(pass) })
    and if before.passing.first() is some(pass) and pass.end() == after.now {
      numbers(after.past) == numbers(before.past) + [pass.car.number]
        and after.past.last()?.kind == pass.car.kind
        and after.past.last()?.nose == pass.nose_at(after.now)
    } else {
      numbers(after.past) == numbers(before.past)
    }
}

// The harm, judged by where the cars really are and not by how they're listed. Of the vehicles that
// were in the truck's lane and still are, no two have changed places.
pub spec fn keeps_order_on_road(before: Traffic, after: Traffic) -> Bool {
  every car in before.queue + before.past {
    every moved in after.queue + after.past {
      if moved.number == car.number {
        (car.nose < before.truck.nose) == (moved.nose < after.truck.nose)
          and every other in before.queue + before.past {
            every other_moved in after.queue + after.past {
              if other_moved.number == other.number {
                (car.nose < other.nose) == (moved.nose < other_moved.nose)
              }
            }
          }
      }
    }
  }
}

// The queue is always in the order of joining, and the list of those past only grows at its end.
pub proof fn order_follows(before: Traffic, after: Traffic) {
  require gets_past_only_by_finishing(before, after)
  claim keeps_order_on_road(before, after)

  no_number_is_shared(before)
  no_number_is_shared(after)
  prove every place, car in before.past { after.past[place].number == car.number }
}

proof fn no_number_is_shared(traffic: Traffic) {
  claim every later in 0..traffic.past.size {
    every earlier in 0..later { traffic.past[earlier].number != traffic.past[later].number }
  }

  claim every car in traffic.queue {
    (every other in traffic.past { other.number != car.number })
      and every pass in traffic.passing { pass.car.number != car.number }
  }

  prove every later in 0..traffic.past.size {
    every earlier in 0..later { traffic.past[earlier].number != traffic.past[later].number }
  } by {
    prove times_listed(traffic.past[later].number, traffic.queue, traffic.passing, traffic.past)
      <= 1
  }

  prove every place, car in traffic.queue {
    (every other in traffic.past { other.number != car.number })
      and every pass in traffic.passing { pass.car.number != car.number }
  } by {
    prove times_listed(car.number, traffic.queue, traffic.passing, traffic.past) <= 1
    prove numbers(traffic.queue)[place] == car.number
  }
}
