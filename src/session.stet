// The trace so far, the heap that it has made, and what each command does with them.
import ./commands { Command }
import ./explain
import ./heap { Heap }
import ./overview
import ./replay
import ./trace { Trace }

const default_heap_size = 64 << 10

pub type Session { trace: Trace, heap: Heap, has_color: Bool }

pub fn Session.new(has_color: Bool) -> Session {
  Session { trace: Trace.new(), heap: Heap.new(default_heap_size), has_color }
}

// Returns the answer to a question. A change has none, so that a long trace loads quietly.
pub fn Session.run(edit self, command: Command) -> Text? {
  // Trying an alternative, or asking anything else, leaves the session exactly as it was.
  claim if command is :replay(_) | :why(_) | :map | :help { identical(self, old self) }

  match command {
    :heap(size) => (@trace, @heap) = (Trace.new(), Heap.new(size))
    :alloc(label, size) => _ = @trace.ask(label, size)
    :free(names) => @trace.free(names)
    :map => return @map()
    :why(question) => return explain.answer(@trace, @heap, question, @has_color)
    :replay(alternative) => return replay.answer(@trace, @heap, alternative, @has_color)
    :help => return commands.help()
    :quit => return none
  }

  @heap.catch_up(@trace)
  none
}

pub fn Session.map(self) -> Text { overview.map(@trace, @heap, @has_color) }

// Shows what a change did, for someone who has just typed it.
pub fn Session.echo(self) -> Text {
  if @trace.last_step() == 0 { return @map() }
  event = @trace.event_at(@trace.last_step())
  if event.is_free { @map() } else { overview.outcome(@trace, @heap, event.request) + @map() }
}
