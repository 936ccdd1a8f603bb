// Where everything is at each moment after the bearers stand up. Times are in seconds.
import math { pi, tau }
import ../rules/plane { Point, rounded }
import ../rules/verdict { Verdict }

// By this time every piece has shown whether it balances.
pub const verdict_time = 1.9
pub const home_time = 4.6

// How far a movement has got, from 0 to 1, easing in and out.
fn progress(seconds: F64, start: F64, end: F64) -> F64 {
  part = ((seconds - start) / (end - start)).clamp(0.0, 1.0)
  part * part * (3.0 - 2.0 * part)
}

pub fn rise(seconds: F64) -> F64 { progress(seconds, 0.0, 0.5) }
pub fn fall(seconds: F64) -> F64 { progress(seconds, 0.9, 1.8) }
pub fn walk(seconds: F64) -> F64 { progress(seconds, 1.8, home_time) }

// The view pulls back to show the village.
pub fn zoom(seconds: F64) -> F64 { 1.0 - 0.58 * progress(seconds, 1.8, 3.6) }

// A bearer's way home. They stop short of the house, to leave room for their piece.
pub data Route { start: Point, stop: Point, home: Point }

pub fn routes(bearers: [Point]) -> List<Route> {
  spots = homes(bearers)

  // The fewer the bearers, the larger their pieces.
  room = 2300.0 + 2400.0 / F64(bearers.size)
  List.filled_by(bearers.size, i => {
    (start, home) = (bearers[i], spots[i])
    Route { start, stop: home.toward(home.angle_to(start), room), home }
  })
}

pub fn Route.walked(self, seconds: F64) -> Point {
  way = @stop.minus(@start)
  rounded(F64(way.x) * walk(seconds), F64(way.y) * walk(seconds))
}

// The homes stand evenly round the clearing, in the same order as their owners stand round the
// crumb, so that nobody's way home crosses another's.
fn homes(bearers: [Point]) -> List<Point> {
  middle = Point(0, 0)
  angles = bearers.map(bearer => middle.angle_to(bearer))
  order = List.filled_by(bearers.size, i => i).sorted_by(i => angles[i])
  share = tau / F64(bearers.size)
  var turn = 0.0
  for place, i in order { turn += (angles[i] - share * F64(place)) / F64(bearers.size) }

  var spots = List.filled(bearers.size, middle)
  for place, i in order {
    angle = turn + share * F64(place)
    spots[i] = rounded(9200.0 * angle.cos(), 7900.0 * angle.sin())
  }

  spots
}

// A piece turns and tilts about `pivot`, and is then moved by `shift`. Seen from above, a tilt
// toward `heading` shortens it in that direction, by the factor `squash`.
pub data Pose {
  pivot: Point,
  shift: Point = Point(0, 0),
  sway: F64 = 0.0,
  heading: F64 = 0.0,
  squash: F64 = 1.0,
  height: F64 = 0.0,
}

pub fn pose(verdict: Verdict, routes: [Route], seconds: F64) -> Pose {
  match verdict.fate {
    :carried(i) => Pose {
      pivot: routes[i].start,
      shift: routes[i].walked(seconds),
      sway: 2.0 * (seconds * 9.0).sin() * (pi * walk(seconds)).sin(),
      height: 260.0 * rise(seconds),
    }
    :tipped(i) => tipping(routes[i].start, verdict.balance, seconds)
    // Bearers who share a piece tug it to and fro, and get nowhere.
    :shared => Pose {
      pivot: verdict.balance,
      sway: 1.5 * (seconds * 16.0).sin() * (pi * progress(seconds, 0.0, verdict_time)).sin(),
    }
    :left_over => Pose { pivot: verdict.balance }
  }
}

// The piece dips on its heavy side, slides off that way, and is left leaning.
fn tipping(bearer: Point, balance: Point, seconds: F64) -> Pose {
  heading = bearer.angle_to(balance)
  Pose {
    pivot: bearer,
    shift: Point(0, 0).toward(heading, 1150.0 * fall(seconds) * fall(seconds)),
    sway: 1.5 * (seconds * 20.0).sin() * (pi * progress(seconds, 0.3, 1.2)).sin(),
    heading,
    squash: 1.0 - 0.3 * fall(seconds) - 0.15 * (pi * fall(seconds)).sin(),
    height: 260.0 * rise(seconds) * (1.0 - 0.8 * fall(seconds)),
  }
}

pub fn Pose.transform(self) -> Text {
  at = @pivot.plus(@shift)
  heading = @heading.to_degrees()
  "translate({at.x} {at.y}) rotate({(heading + @sway).to_fixed(2)})"
    + " scale({@squash.to_fixed(3)} 1) rotate({(-heading).to_fixed(2)})"
    + " translate({-@pivot.x} {-@pivot.y})"
}
