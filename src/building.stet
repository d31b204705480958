// The routes for building machines and looking at them.
import error
import json { Json }
import server/http { Request, Response, SignedIn }
import server/private_rows { Private }
import server/verbs { Verbs }
import ./access
import ./accounts
import ./defeats
import ./job { Job }
import ./machine { Gate }
import ./reading
import ./state { database, Machine }
import ./weeks

pub fn add_routes(edit router: http.Router<Text>) {
  router.write("PUT /weeks/:number/my-machine", build)
  router.write("DELETE /weeks/:number/my-machine", withdraw)
  router.read("GET /weeks/:number/machines", list)
  router.read("GET /weeks/:number/machines/:builder", show)
}

// Over four times what the slowest sensible sorter of ten tracks needs.
const max_gates = 200

// A gate is sent as its two tracks, as in [1, 3].
data Design is Json { gates: List<(Int, Int)> }

fn Design.to_machine(self, job: Job) -> Machine {
  error.check(@gates.size <= max_gates, "a machine has at most {max_gates} gates")
  var gates = List<Gate>()
  for index, (left, right) in @gates {
    if not (1 <= left < right <= job.tracks) {
      fail error.bad_request(
        "gate {index + 1} needs two different tracks from 1 to {job.tracks}, the left one first"
      )
    }

    gates.push(Gate { left, right })
  }

  Machine { gates }
}

data MachineResponse is Json { size: Int, depth: Int, gates: List<(Int, Int)> }

fn describe(built: Machine) -> MachineResponse {
  MachineResponse {
    size: built.gates.size,
    depth: machine.depth(built.gates),
    gates: built.gates.map(gate => (Int(gate.left), Int(gate.right))),
  }
}

// Replaces the child's machine, if they have one. Nothing says yet whether it's sound.
fn build(caller: SignedIn<Text>, request: Request, number: Int, design: Design) -> Response {
  database.write(request, access.player(caller), (state, tx) => {
    access.check_is_child(tx)
    week = weeks.open_for_building(state, number, tx.now)
    built = design.to_machine(week.job)
    state.machines.put((number, tx.user_id), Private(tx.user_id, built))
    http.json_of(200, describe(built))
  })
}

fn withdraw(caller: SignedIn<Text>, request: Request, number: Int) -> Response {
  database.write(request, access.player(caller), (state, tx) => {
    access.check_is_child(tx)
    _ = weeks.open_for_building(state, number, tx.now)
    if not state.machines.has((number, tx.user_id)) { fail error.not_found() }
    state.machines.remove((number, tx.user_id))
    http.empty(204)
  })
}

data Listing {
  builder: Text,
  size: Int,
  depth: Int,
  my_defeats: Int,
  my_points: Int,
  example: List<Int>?,
}

Listing is Json { writes_null = true }
data MachinesResponse is Json { machines: List<Listing> }

// Lists the machines that the caller may see, and how each has fared.
fn list(caller: SignedIn<Text>, request: Request, number: Int) -> MachinesResponse {
  reading.in_turn(request, (state, club) => {
    week = error.found(state.weeks.get(number))
    viewer = access.viewer_for(caller)
    MachinesResponse {
      machines: accounts.children(club).filter_map(child => {
        Machine { gates } = try access.read_machine(state, viewer, number, child.id)
        mine = defeats.own_tally(state, viewer, week, number, child.id)
        Listing {
          builder: child.name,
          size: gates.size,
          depth: machine.depth(gates),
          my_defeats: mine.defeats,
          my_points: mine.points,
          example: defeats.example(state, viewer, week, number, child.id),
        }
      }),
    }
  })
}

fn show(caller: SignedIn<Text>, number: Int, builder: Str) -> MachineResponse {
  (state, builder_id) = (database.state(), accounts.id_of(database.members(), builder))
  _ = error.found(state.weeks.get(number))
  describe(access.machine(state, access.viewer_for(caller), number, builder_id))
}
