// What a note can be about, and a refit can affect. A briefing takes them in this order. Each is a
// matter of a ship's design, so there's none for her crew, which her sisters don't share.

pub table Topic | label: Str          | hint: Str {
  towing        | "Towing"            | "How her bow sits in the notch, and how she behaves on the wire"
  engine        | "Engine response"   | "How fast she stops, goes astern and gives full power"
  deck          | "Deck fittings"     | "Bollards, fairleads, winches and anchors"
  steering      | "Steering"          | "How she holds a channel and takes its bends"
  ice           | "Behavior in ice"   | "How her hull goes in ice, her ballast, and her cooling water"
  bridge        | "Bridge and lights" | "The view ahead, searchlights and radio"
}
