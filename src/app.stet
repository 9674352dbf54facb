// The state of the interface. This module knows nothing about drawing or keys.

pub type Screen = title

pub data App { screen: Screen = :title }
