// Keeps the outermost points of a stream in a fixed set of directions.

pub module

import ./directions
import ./plane

pub type PerQuadrant = directions.PerQuadrant

pub type Component = plane.Component

pub type Point = plane.Point
pub type Direction = plane.Direction
pub type Directions = directions.Directions
pub type Unbounded = directions.Unbounded
