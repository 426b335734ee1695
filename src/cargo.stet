// Amounts of cargo. They're exact to the gram and the liter, so splitting one never rounds.
import json { Json }

pub type Kilograms = Decimal(3)
pub type CubicMeters = Decimal(3)

// These leave room for a shipment that fills dozens of containers.
pub type Weight = Kilograms where 0 <= it <= 1_000_000
pub type Volume = CubicMeters where 0 <= it <= 10_000

// Nothing has weight without volume, or volume without weight.
pub data Cargo { weight_kg: Weight, volume_m3: Volume } where (weight_kg == 0) == (volume_m3 == 0)

pub Cargo is Json

pub fn Cargo.is_empty(self) -> Bool { @weight_kg == 0 }

// An amount as a request gives it.
pub data Amount is Json { weight_kg: PositiveWeight, volume_m3: PositiveVolume }
pub type PositiveWeight = Kilograms where 0 < it <= 1_000_000
pub type PositiveVolume = CubicMeters where 0 < it <= 10_000

pub fn Amount.cargo(self) -> Cargo { Cargo { weight_kg: @weight_kg, volume_m3: @volume_m3 } }
