// The parts that the helicopter is built from.
import json { Json }

pub table Part | label: Str      | grams: Int | is_removable: Bool {
  airframe     | "Airframe"      | 430        | false
  rotors       | "Rotors"        | 250        | false
  spring       | "Hop spring"    | 120        | false
  battery      | "Spare battery" | 210        | true
  solar_wing   | "Solar wing"    | 150        | true
  cage         | "Roll cage"     | 140        | true
  stabilizer   | "Stabilizer"    | 120        | true
  rear_leg     | "Rear leg"      | 90         | true
  front_leg    | "Front leg"     | 90         | true
  gauge        | "Height gauge"  | 80         | true
  camera       | "Camera"        | 70         | true
  radio        | "Radio"         | 50         | true
}

pub Part is Json

pub const removable_parts: List<Part> = Part.all.filter(part => part.is_removable)
