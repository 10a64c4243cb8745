// A joint, in the exact whole numbers that the rest of the program works with.
import ./counter { Counter, SpeedLimit }
import ./drive { Drive }

pub type Unit = deg | mm

pub data Joint { name: Text, unit: Unit, counter: Counter, limit: SpeedLimit, drive: Drive }
