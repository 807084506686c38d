// A plain model of the server's replies, and a comparison with it through restarts.
import sim
import server/scenarios { power_loss, send_sigterm, start }
import /src/main { sign_in, with_server }

with scenarios

// Bandwidths and utilizations are in twelfths, so that a model can add them as whole numbers.
pub type Step =
  | task(name: Text, twelfths: Int)
  | job(arrival: Int, cost: Int)
  | bandwidth(twelfths: Int)
  | retire(name: Text, end: Int)
  | replace(name: Text, twelfths: Int, end: Int)
  | correct(name: Text, old_end: Int, end: Int)

pub fn Step.line(self) -> Text {
  match self {
    :task(name, twelfths) => "TASK {name} {twelfths} 12"
    :job(arrival, cost) => "JOB {arrival} {cost}"
    :bandwidth(twelfths) => "BANDWIDTH {twelfths}/12"
    :retire(name, end) => "RETIRE {name} {end}"
    :replace(name, twelfths, end) => "REPLACE {name} {twelfths} 12 {end}"
    :correct(name, old_end, end) => "END {name} {old_end} {end}"
  }
}

// A task gets either the fresh name, or one of two that retirements and replacements use too.
pub fn random_step(fresh_name: Str) -> Step {
  name = sim.one_of(["flow", "heat"])

  // Half of the ends are one of two, so that a correction often finds its task.
  end = if Sim.below(2) == 0 { sim.one_of([10, 40]) } else { Sim.below(60) }
  match Sim.below(9) {
    0 => :task(fresh_name, 1 + Sim.below(6))
    1 | 2 => :task(name, 1 + Sim.below(6))
    3 => :job(Sim.below(20), 1 + Sim.below(4))
    4 => :bandwidth(1 + Sim.below(9))
    5 => :retire(name, end)
    6 => :replace(name, 1 + Sim.below(6), end)
    else => :correct(name, sim.one_of([10, 40]), end)
  }
}

pub data ModelTask { name: Text, twelfths: Int, start: Int }

pub data Model {
  tasks: List<ModelTask> = [],
  reserved: Int = 3,
  last_deadline: Int = 0,
  lowerings: List<(Int, Int)> = [],  // each one's old bandwidth, and the last deadline then
  retired: List<(ModelTask, Int)> = [],  // each one with its end
  turns: List<(Int, Int, Int)> = [],  // each job's bandwidth, and from and until when it has that
}

fn Model.used(self) -> Int { @tasks.sum(task => task.twelfths) }

fn Model.load(self, time: Int) -> Int {
  @used() + @retired.sum(((task, end)) => if end > time { task.twelfths } else { 0 })
}

fn Model.in_use(self, time: Int) -> Int {
  @tasks.sum(task => if task.start <= time { task.twelfths } else { 0 })
    + @retired.sum(((task, end)) => if task.start <= time < end { task.twelfths } else { 0 })
    + @turns.sum(((twelfths, from, until)) => if from <= time < until { twelfths } else { 0 })
    + if time >= @last_deadline { @reserved } else { 0 }
}

fn Model.start_for(self, twelfths: Int) -> Int {
  var time = 0
  loop {
    room = 12 - @load(time) - twelfths
    if @reserved <= room and @lowerings.all(((from, until)) => until <= time or from <= room) {
      return time
    }

    time += 1
  }
}

pub fn Model.reply(edit self, step: Step) -> Text {
  match step {
    :task(name, twelfths) => {
      if @tasks.first_where(task => task.name == name) is some(known) {
        return if known.twelfths == twelfths { "OK {known.start}" } else { "ERR exists" }
      }

      if @used() + twelfths + @reserved > 12 { return "ERR overload" }
      time = @start_for(twelfths)
      @tasks.push(ModelTask { name, twelfths, start: time })
      "OK {time}"
    }
    :job(arrival, cost) => {
      from = max(arrival, @last_deadline)
      @last_deadline = from + (cost * 12).ceil_div(@reserved)
      @turns.push((@reserved, from, @last_deadline))
      "OK {@last_deadline}"
    }
    :bandwidth(twelfths) => {
      if @used() + twelfths > 12 { return "ERR overload" }
      var time = 0
      while @load(time) + twelfths > 12 { time += 1 }
      if twelfths > @reserved and time > @last_deadline { return "ERR held {time}" }
      if twelfths < @reserved { @lowerings.push((@reserved, @last_deadline)) }
      @reserved = twelfths
      "OK"
    }
    :retire(name, end) => {
      at = @tasks.find_where(task => task.name == name) else return "ERR missing"
      @retired.push((@tasks.remove(at), end))
      "OK"
    }
    :replace(name, twelfths, end) => {
      at = @tasks.find_where(task => task.name == name) else return "ERR missing"
      known = @tasks[at]
      if known.twelfths == twelfths {
        return if end > known.start { "ERR exists" } else { "OK {known.start}" }
      }

      if @used() - known.twelfths + twelfths + @reserved > 12 { return "ERR overload" }
      @retired.push((@tasks.remove(at), end))
      var time = @start_for(twelfths)
      if known.start < time and twelfths <= known.twelfths { time = known.start }
      if time < end { time = end }
      @tasks.push(ModelTask { name, twelfths, start: time })
      "OK {time}"
    }
    :correct(name, old_end, end) => {
      at = @retired.find_last_where(((task, until)) => task.name == name and until == old_end)
        else return "ERR missing"
      task = copy @retired[at].0
      for time in max(task.start, old_end)..end {
        if @in_use(time) + task.twelfths > 12 { return "ERR overload" }
      }

      if end != old_end { @retired.push((@retired.remove(at).0, end)) }
      "OK"
    }
  }
}

type Stop = shutdown | deploy | kill | power_loss
type Action = requests | restart(Stop)
type Actions = List<Action> where it.size <= 12

fn restart_after(stop: Stop) {
  match stop {
    :shutdown | :deploy => send_sigterm()
    :kill => scenarios.kill()
    :power_loss => power_loss()
  }

  if stop is :deploy { scenarios.start_build(1 + Sim.below(2), []) } else { start([]) }
}

test "the server agrees with the model through any mix of requests and restarts" (
  actions: Actions,
) {
  with_server(() => {
    ann = sign_in(:ann)
    var model = Model {}
    for at, action in actions {
      match action {
        :requests => {
          for i in 0..3 {
            step = random_step("t{at}-{i}")
            expect ann.send(step.line()) == model.reply(step)
          }
        }
        :restart(stop) => {
          listing = ann.send("SCHEDULE")
          restart_after(stop)
          ann.reconnect()
          expect ann.send("SCHEDULE") == listing
        }
      }
    }
  })
}
