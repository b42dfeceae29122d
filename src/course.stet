// The course: what each part of it costs to run, over hills and through the wind.

import json { Json }
import math { tau }
import ./ground { Cost, Ground, Section, flat_cost }
import ./mistake { Mistake }
import ./units { Length, WindSpeed, meter }

pub type Compass = n | nne | ne | ene | e | ese | se | sse | s | ssw | sw | wsw | w | wnw | nw | nnw
pub Compass is Json { casing = :upper }

// `heading` is the way that the course runs from this point, until another point gives a new one.
pub data Point { at: Length, elevation: Length, heading: Compass? = none }
pub data Wind { speed: WindSpeed, from: Compass }

pub type Course {
  pub readonly profile: List<Point>,
  pub readonly length: Int,
  pub readonly ground: Ground,
  pub readonly highest_cost: Cost,  // of any millimeter of it
}
  claim every section in @ground.sections {
    section.cost <= @highest_cost and section.sheltered_cost <= @highest_cost
  }

// The air's cost is worked out once for everyone, at this speed in m/s.
const typical_speed = 4.5

// Air resistance as a share of the work of running, for each (m/s)² of airspeed.
const drag = 0.0014

// How much of the air resistance is left for a runner who's tucked in behind another.
const drag_in_shelter = 0.5

// A descent helps less than a climb hurts, and helps most at about 9%.
fn hill_factor(grade: F64) -> F64 { 1.0 + 3.3 * grade + 18.0 * grade * grade }

// How hard the air pushes against her. It's negative when a tailwind outruns her.
fn resistance(wind: Wind?, heading: Compass?) -> F64 {
  var ahead = typical_speed, across = 0.0
  if wind is some(blowing) and blowing.speed.per_second > 0 {
    way = heading
      else fail Mistake { message: "there's a wind, so the profile's first point needs a heading" }
    angle = tau * F64(Int(blowing.from) - Int(way)) / F64(Compass.all.size)
    speed = F64(blowing.speed.per_second) / F64(meter)
    ahead += speed * angle.cos()
    across = speed * angle.sin()
  }

  drag * ahead * (ahead * ahead + across * across).sqrt()
}

// Time trials are taken to be run alone in still air, so that's what the cost is relative to.
fn cost_of(grade: F64, air: F64) -> Cost {
  factor = hill_factor(grade) * (1.0 + air) / (1.0 + drag * typical_speed * typical_speed)
  (factor * F64(flat_cost)).round().to_int() else panic("grades and winds are limited")
}

fn section_between(start: Point, end: Point, air: F64) -> Section {
  run = end.at.millimeters - start.at.millimeters
  rise = end.elevation.millimeters - start.elevation.millimeters
  if run <= 0 {
    fail Mistake { message: "the profile has to move forward, but {end.at} comes after {start.at}" }
  }

  if 2 * rise.abs() > run {
    fail Mistake { message: "the slope from {start.at} to {end.at} is over 50%, too steep to run" }
  }

  grade = F64(rise) / F64(run)
  Section {
    from: start.at.millimeters,
    to: end.at.millimeters,
    cost: cost_of(grade, air),
    sheltered_cost: cost_of(grade, if air > 0.0 { air * drag_in_shelter } else { air }),
    work_after: 0,
  }
}

pub fn Course.new(profile: [Point], wind: Wind?) -> Course {
  if profile.size < 2 or profile[0].at.millimeters != 0 {
    fail Mistake { message: "the profile needs a first point at 0 m and a last one at the finish" }
  }

  var sections = List<Section>(), heading: Compass? = none
  for at in 1..profile.size {
    heading = profile[at - 1].heading else heading
    sections.push(section_between(profile[at - 1], profile[at], resistance(wind, heading)))
  }

  for at in reverse 1..sections.size {
    sections[at - 1].work_after = sections[at].work_left(sections[at].from)
  }

  highest_cost = sections.map(section => max(section.cost, section.sheltered_cost)).max()
    else panic("two points make a section")
  length = profile[profile.size - 1].at.millimeters
  Course { profile, length, ground: Ground { sections }, highest_cost }
}

// The course's length, as the coach wrote it.
pub fn Course.finish(self) -> Length { @profile[@profile.size - 1].at }

pub fn Course.section_at(self, position: Int) -> Section {
  require 0 <= position < @length

  @ground.section_at(position)
}

pub fn Course.elevation_at(self, position: Int) -> Int {
  require 0 < position <= @length

  next = @profile.partition_point(point => point.at.millimeters < position)
  (start, end) = (@profile[next - 1], @profile[next])
  rise = end.elevation.millimeters - start.elevation.millimeters
  run = end.at.millimeters - start.at.millimeters
  start.elevation.millimeters + rise * (position - start.at.millimeters) / run
}
