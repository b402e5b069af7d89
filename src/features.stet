// The optional parts of a processor: six groups of instructions, and then ten devices. A feature's
// position is its bit in the word that firmware reads, so the order can't change.
pub type Feature =
  | mul
  | div
  | sat
  | minmax
  | rot
  | crc
  | battery
  | solar
  | generator
  | relay
  | fan
  | display
  | can
  | rs485
  | wifi
  | clock

// A unit's features, as the processor's feature word.
pub data FeatureSet { word: u16 }

pub fn FeatureSet.has(self, feature: Feature) -> Bool { (@word >> Int(feature)) & 1 == 1 }

pub fn FeatureSet.plus(self, added: Feature) -> FeatureSet {
  claim every feature: Feature { result.has(feature) == (@has(feature) or feature == added) }

  FeatureSet { word: @word | (u16(1) << Int(added)) }
}
