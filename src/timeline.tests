import ./scenario_file
import ./simulation

const faulty = """
  controller cab
  controller left
  controller right
  controller dead
  die dead at 0s
  send cab lower priority 3 at 0ms
  error frame 1 right cab dead
  error frame 3 dead
  """

test "each frame is listed with its senders, and with those that really rejected it" {
  scenario = scenario_file.parse(faulty)
  expect paragraph(simulation.simulate(scenario), scenario.members).lines() == [
    "The bus carried 4 frames:",
    "  frame  start ms  carries        sent by           error",
    "      1     0.000  lower          cab               rejected by right",
    "      2     0.600  lower          cab",
    "      3     1.120  confirm lower  cab               noticed only by the sender",
    "      4     1.520  confirm lower  cab, left, right",
  ]
}
