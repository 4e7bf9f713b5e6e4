// Draws random routes between two nodes, favoring cheap ones by an adjustable amount.

pub module

import ./src/network

pub type Link = network.Link
pub type Network = network.Network
pub type NetworkError = network.NetworkError
