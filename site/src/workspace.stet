// The patent that's open, and the survey of its claims.
import ./example
import ./survey

pub var patent = example.plant_pot

pub live alternatives = survey.survey(@patent) catch _ { panic("the example isn't tangled") }
