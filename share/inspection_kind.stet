// The inspections that a permit can require, in the order that a job usually reaches them.
pub table InspectionKind | title: Str {
  footing                | "Footing"
  foundation             | "Foundation"
  framing                | "Framing"
  plumbing               | "Rough plumbing"
  electrical             | "Rough electrical"
  mechanical             | "Mechanical"
  insulation             | "Insulation"
  fire_protection        | "Fire protection"
  final_building         | "Final building"
}
