// Adjusts edge costs as little as possible so that given routes become the shortest, or shows that
// no costs could favor them all.

pub module

import ./src/costs
import ./src/fraction
import ./src/network

pub type Positive = fraction.Positive

pub type Allowed = network.Allowed
pub type Edge = network.Edge
pub type Path = network.Path
pub type InputError = network.InputError
pub type PathError = network.PathError
pub type Costs = costs.Costs
pub type Fraction = fraction.Fraction
