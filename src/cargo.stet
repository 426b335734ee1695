// Amounts of cargo. They're exact to the gram and the liter, so splitting one never rounds.
import error
import json { Json }

pub type Kilograms = Decimal(3)
pub type CubicMeters = Decimal(3)

// These leave room for a shipment that fills dozens of containers.
pub type Weight = Kilograms where 0 <= it <= 1_000_000
pub type Volume = CubicMeters where 0 <= it <= 10_000

// Nothing has weight without volume, or volume without weight.
pub data Cargo { weight_kg: Weight, volume_m3: Volume } where (weight_kg == 0) == (volume_m3 == 0)

pub Cargo is Json

pub const nothing: Cargo = Cargo { weight_kg: 0, volume_m3: 0 }

pub fn Cargo.is_empty(self) -> Bool { @weight_kg == 0 }

pub spec fn Cargo.is_sum_of(self, a: Cargo, b: Cargo) -> Bool {
  @weight_kg.units == a.weight_kg.units + b.weight_kg.units
    and @volume_m3.units == a.volume_m3.units + b.volume_m3.units
}

// The piece is all of it, or leaves both weight and volume behind.
pub spec fn Cargo.can_spare(self, piece: Cargo) -> Bool {
  piece == self or (piece.weight_kg < @weight_kg and piece.volume_m3 < @volume_m3)
}

// The caller has to know that the total is in range, as two parts of one shipment are.
pub fn Cargo.plus(self, more: Cargo) -> Cargo {
  Cargo { weight_kg: @weight_kg + more.weight_kg, volume_m3: @volume_m3 + more.volume_m3 }
}

// Returns what's left once a part has been split off.
pub fn Cargo.minus(self, piece: Cargo) -> Cargo {
  if piece.weight_kg > @weight_kg or piece.volume_m3 > @volume_m3 {
    fail error.conflict(
      "only {@weight_kg} kg and {@volume_m3} m3 of the shipment are there",
      "not_enough",
    )
  }

  (weight_kg, volume_m3) = (@weight_kg - piece.weight_kg, @volume_m3 - piece.volume_m3)
  if (weight_kg == 0) != (volume_m3 == 0) {
    fail error.conflict("a split has to leave both weight and volume, or neither", "uneven_split")
  }

  Cargo { weight_kg, volume_m3 }
}

// Returns what a shipment comes to once one of its parts has been measured.
pub fn Cargo.replacing(self, part: Cargo, measured: Cargo) -> Cargo {
  weight_kg: Kilograms = @weight_kg - part.weight_kg + measured.weight_kg
  volume_m3: CubicMeters = @volume_m3 - part.volume_m3 + measured.volume_m3
  if weight_kg > 1_000_000 or volume_m3 > 10_000 {
    fail error.conflict("a shipment is at most 1,000,000 kg and 10,000 m3", "too_large")
  }

  Cargo { weight_kg, volume_m3 }
}

// An amount as a request gives it.
pub data Amount is Json { weight_kg: PositiveWeight, volume_m3: PositiveVolume }
pub type PositiveWeight = Kilograms where 0 < it <= 1_000_000
pub type PositiveVolume = CubicMeters where 0 < it <= 10_000

pub fn Amount.cargo(self) -> Cargo { Cargo { weight_kg: @weight_kg, volume_m3: @volume_m3 } }
