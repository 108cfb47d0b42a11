// Made-up names for a rule's decision and conditions. No real engine is controlled like this.
import ./cases { Condition }

pub table System | title: Str          | decision: Str {
  ignition       | "Ignition"          | "Fire the igniters"
  anti_ice       | "Anti-ice"          | "Heat the inlet"
  bleed          | "Compressor"        | "Open the bleed valve"
  reverser       | "Thrust reverser"   | "Lock the reverser"
  fuel           | "Fuel metering"     | "Limit the fuel flow"
  starter        | "Starter"           | "Abort the start"
  oil            | "Oil system"        | "Light the oil caution"
  channel        | "Engine controller" | "Switch to the standby channel"
}

pub fn System.name_of(self, condition: Condition) -> Text {
  names: List<Text> = match self {
    :ignition => [
      "Start selected", "Flameout sensed", "Heavy rain", "Core at idle", "Fuel valve open",
      "Flaps down",
    ]
    :anti_ice => [
      "Ice detected", "Crew switch on", "Air below 10 °C", "On the ground", "Duct too hot",
      "Probe failed",
    ]
    :bleed => [
      "Surge sensed", "Throttle closing", "Core speed low", "High altitude", "Vanes stuck",
      "Cabin air on",
    ]
    :reverser => [
      "Airborne", "Lever stowed", "Hydraulics low", "Wheels turning", "Door ajar", "Service pin in",
    ]
    :fuel => [
      "Fan overspeed", "Exhaust hot", "Takeoff power", "Burner overload", "Crew override",
      "Sensors disagree",
    ]
    :starter => [
      "No light-off", "Core hung", "Manual start", "Timer expired", "Air supply low",
      "Strong tailwind",
    ]
    :oil => [
      "Oil pressure low", "Oil hot", "Filter clogged", "Engine running", "Chips detected",
      "Tank level low",
    ]
    :channel => [
      "Watchdog tripped", "Standby healthy", "Memory fault", "Data link up", "Supply voltage low",
      "Self-test running",
    ]
  }

  names[condition]
}
