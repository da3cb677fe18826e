// What she has told the program, apart from her log.
import ./clients { Clients }
import ./decisions { Decisions }
import ./rounding { Step }

pub data Settings { clients: Clients, personal: List<Text>, decisions: Decisions, step: Step }
