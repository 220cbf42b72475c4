// A made-up city, for the demo, the benchmark and the tests. It's 30 km across, and its readings
// are PM2.5 in tenths of a µg/m³.

import random
import ../airwave { Position }

// Where the US AQI's categories begin, from "moderate" to "hazardous".
pub const thresholds: List<i32> = [91, 355, 555, 1255, 2255]

const radius = 15_000.0

// `traffic` is 1 at a curb, and 0 away from the roads.
type Monitor { east: F64, north: F64, traffic: F64 }

pub type City { seed: Int, monitors: List<Monitor> }

// Most monitors crowd into a dozen districts, and the rest are strewn between them.
pub fn City.new(count: Size, seed: Int = 1) -> City {
  var rng = random.new(seed)
  districts = List.filled_by(12, _ => (anywhere(edit rng) * 0.7, anywhere(edit rng) * 0.7))
  monitors = List.filled_by(count, i => {
    district = districts[i % districts.size]
    (east, north) = if rng.chance(0.8) {
      (district.0 + 1_200.0 * rng.normal(), district.1 + 1_200.0 * rng.normal())
    } else {
      (anywhere(edit rng), anywhere(edit rng))
    }

    Monitor { east, north, traffic: if rng.chance(0.25) { 1.0 } else { 0.0 } }
  })

  City { seed, monitors }
}

pub fn City.positions(self) -> List<Position> {
  @monitors.map(monitor => Position { east: whole(monitor.east), north: whole(monitor.north) })
}

// The readings at one time, counted in rounds of five minutes. About 3% of the monitors are
// offline, and one in 200 is next to something like a barbecue.
pub fn City.readings(self, round: Int) -> List<i32?> {
  var rng = random.stream(@seed, round)
  hour = F64(round) / 12.0
  rush = 60.0 + 50.0 * (hour / 2.0).sin()
  (smoke_east, smoke_north) = (8_000.0 * (hour / 5.0).sin(), 8_000.0 * (hour / 7.0).cos())
  @monitors.map(monitor => {
    if rng.chance(0.03) { return none }
    haze = 50.0 * (monitor.east / 4_000.0 + hour).sin() * (monitor.north / 3_000.0 - hour).cos()
    (east, north) = (monitor.east - smoke_east, monitor.north - smoke_north)
    smoke = 500.0 * (-(east * east + north * north) / 3e7).exp()
    spike = if rng.chance(0.005) { 400.0 + 2_000.0 * rng.float() } else { 0.0 }
    some(whole(100.0 + haze + smoke + rush * monitor.traffic + spike + 5.0 * rng.normal()))
  })
}

// The first so many rounds.
pub fn City.history(self, rounds: Size) -> List<List<i32?>> {
  List.filled_by(rounds, round => @readings(round))
}

fn anywhere(edit rng: random.Rng) -> F64 { radius * (2.0 * rng.float() - 1.0) }

pub fn whole(number: F64) -> i32 {
  i32(number.round().to_int() else panic("the city is finite"))
}
