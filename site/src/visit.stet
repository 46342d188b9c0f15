// Where the visitor stands.
import ./rules/visitor { on_arrival }

pub var walker = on_arrival
