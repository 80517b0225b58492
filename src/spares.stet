// Lends memory to the cores, and takes it back. Memory that's used again needn't be cleared, and if
// it goes back to the same core it's still in the cache.
import cores
import tasks
import ./batches { usual_size }
import ./tidy { Tidier }

// What a core needs while it works on a batch.
pub data Desk { core: Int, input: List<u8>, tidier: Tidier }

// Holds a batch's maps until they've been printed.
pub data Output { core: Int, bytes: List<u8> }

pub locked port Spares = Shelf { take_desk, keep_desk, take_output, keep_output }

pub type Shelf {
  // This limits how far the cores can get ahead of the printing, and so how much memory they use.
  max_loans: Int,
  loans: Int = 0,
  desks: List<Box<Desk>> = [],
  outputs: List<Output> = [],
}

const output_returned = tasks.Notify.new()

// With only one output each, the cores would often wait for the slowest of them.
pub fn Shelf.new() -> Shelf { Shelf { max_loans: cores.count() * 3 / 2 + 1 } }

pub fn Shelf.take_desk(edit self, core: Int) -> Box<Desk> {
  if @desks.find_where(desk => desk.core == core) is some(own) { return @desks.swap_remove(own) }
  Box.of(Desk { core, input: new_buffer(), tidier: Tidier.new() })
}

pub fn Shelf.keep_desk(edit self, take desk: Box<Desk>) { @desks.push(desk) }

// Returns none if too many are on loan.
pub fn Shelf.take_output(edit self, core: Int) -> Output? {
  if @loans == @max_loans { return none }
  @loans += 1
  if @outputs.is_empty() { return Output { core, bytes: new_buffer() } }
  spare = @outputs.remove(@outputs.find_last_where(output => output.core == core) else 0)
  Output { ..spare, core }
}

pub fn Shelf.keep_output(edit self, take output: Output) {
  @loans -= 1
  @outputs.push(output)
  output_returned.wake_all()
}

// Returns none if the task is canceled first.
pub fn wait_for_output(core: Int) -> Output? {
  :ok(output) = output_returned.wait_for_item(() => Spares.take_output(core)) else return none
  output
}

// Room that's never used costs nothing, whereas growing would leave the old memory behind.
fn new_buffer() -> List<u8> {
  var buffer = List<u8>()
  buffer.reserve(3 * usual_size)
  buffer
}
