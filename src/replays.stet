// The route that shows marbles rolling through a machine. It saves nothing and earns nothing, so a
// child can use it to try their own machine while they build.
import error
import json { Json }
import server/http { SignedIn }
import server/verbs { Verbs }
import ./access
import ./accounts
import ./job { Job, Mistake }
import ./judge
import ./machine { Gate }
import ./state { database }

pub fn add_routes(edit router: http.Router<Text>) {
  router.read("POST /weeks/:number/machines/:builder/replay", show)
}

pub data Order is Json { marbles: List<Int> }

pub fn Order.check_suits(self, job: Job) {
  error.check(@marbles.size == job.tracks, "send {job.tracks} marbles, one for each track")
  error.check(@marbles.all(weight => weight >= 0), "a marble can't weigh less than 0")
}

pub data StepResponse { gate: (Int, Int), swapped: Bool, marbles: List<Int> }

// `mistake` is none if the machine did its job.
pub data Replay { start: List<Int>, steps: List<StepResponse>, end: List<Int>, mistake: Mistake? }
pub Replay is Json { writes_null = true }

pub fn replay_of(job: Job, gates: [Gate], marbles: [Int]) -> Replay {
  require machine.fits(gates, job.tracks), marbles.size == job.tracks

  // Marbles are never lost or duplicated.
  claim result.start == marbles and is_permutation(result.end, marbles)
  claim result.steps.size == gates.size
  claim every step in result.steps { is_permutation(step.marbles, marbles) }

  // It shows what each gate really does, and what really comes out.
  claim every i in 0..gates.size {
    step = result.steps[i]
    step.gate == (Int(gates[i].left), Int(gates[i].right))
      and step.swapped == machine.swaps(gates, marbles, i)
      and machine.comes_out(gates[..i + 1], marbles, step.marbles)
  }

  claim machine.comes_out(gates, marbles, result.end)

  // It shows a mistake just when the order defeats the machine.
  claim (result.mistake is none) == judge.handles(job, gates, marbles)

  steps = machine.replay(gates, marbles).map(step => StepResponse {
    gate: (step.gate.left, step.gate.right),
    swapped: step.swapped,
    marbles: step.marbles,
  })

  end = machine.run(gates, marbles)
  Replay { start: copy marbles, steps, mistake: job.find_mistake(end), end }
}

fn show(caller: SignedIn<Text>, number: Int, builder: Str, order: Order) -> Replay {
  (state, builder_id) = (database.state(), accounts.id_of(database.members(), builder))
  week = error.found(state.weeks.get(number))
  built = access.machine(state, access.viewer_for(caller), number, builder_id)
  order.check_suits(week.job)
  replay_of(week.job, built.gates, order.marbles)
}
