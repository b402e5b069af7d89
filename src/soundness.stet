// Proves that a real run never leaves a finished graph, except by a target that it calls unknown.
import ./contexts { Context, Pass }
import ./graph { Graph, NodeId, Place }
import ./instructions { Address }
import ./machine { Destination }
import ./processor { Frame, Processor, Ram }
import ./views { View }

// The variant enters a block that has this address.
pub spec fn visits(found: Graph, variant: Int, address: Address) -> Bool {
  any node in found.nodes {
    node.entry.variants.has(variant) and node.block.first <= address <= node.block.last
  }
}

pub spec fn loses(found: Graph, variant: Int, address: Address) -> Bool {
  any node in found.nodes { node.lost.has(variant) and node.block.last == address }
}

// The graph is finished, and knows the target of each jump and call that the variant reaches.
pub spec fn is_complete_for(found: Graph, variant: Int) -> Bool {
  found.is_finished() and 0 <= variant < found.machine.fleet.size and every address: Address {
    not (loses(found, variant, address)
      and found.machine.image.instruction_at(address) is some(:jump(_) | :call(_)))
  }
}

pub proof fn every_run_is_visited(found: Graph, variant: Int, inputs: [u16]) {
  require is_complete_for(found, variant)
  claim visits(
    found,
    variant,
    processor.after(found.machine.image, found.machine.fleet[variant].features, inputs).pc,
  )

  every_run_is_covered(found, variant, inputs)
}

// The node's block may end by taking the variant to this target.
pub spec fn leads_to(found: Graph, id: NodeId, variant: Int, target: Address) -> Bool {
  any view: View {
    found.may_leave(id, variant, :jump(target), view)
      or found.may_leave(id, variant, :call(target), view)
  }
}

pub proof fn every_target_is_found(found: Graph, variant: Int, inputs: [u16]) {
  require is_complete_for(found, variant)
  claim {
    real = processor.after(found.machine.image, found.machine.fleet[variant].features, inputs)
    if real.chosen_target(found.machine.image) is some(target) {
      any id: NodeId {
        found.node(id) is some(node)
          and node.block.last == real.pc
          and leads_to(found, id, variant, target)
      }
    } else {
      true
    }
  }

  real = processor.after(found.machine.image, found.machine.fleet[variant].features, inputs)
  every_run_is_covered(found, variant, inputs)
  if real.chosen_target(found.machine.image) is some(target) {
    prove every id: NodeId {
      if is_in(found, variant, id, real) {
        found.node(id) is some(node)
          and node.block.last == real.pc
          and leads_to(found, id, variant, target)
      }
    } by {
      target_is_found(found, variant, id, real, target)
    }
  }
}

proof fn target_is_found(found: Graph, variant: Int, id: NodeId, real: Processor, target: Address) {
  require is_complete_for(found, variant), is_in(found, variant, id, real)
  require real.chosen_target(found.machine.image) == target
  claim found.node(id) is some(node)
    and node.block.last == real.pc
    and leads_to(found, id, variant, target)

  (image, features) = (found.machine.image, found.machine.fleet[variant].features)
  if found.node(id) is some(node)
      and found.entry(id, variant) is some(entered)
      and image.instruction_at(real.pc) is some(instruction)
      and instruction is :jump(pointer) | :call(pointer) {
    prove node.block.runs_straight(image)
    prove node.block.last == real.pc
    step_limit = found.machine.step_limit(variant)
    view = entered.run(image, features, step_limit, node.block.first, real.pc + 1)
    prove view == entered.run(image, features, step_limit, node.block.first, real.pc)
    prove every to: Destination, after: View {
      if view.may_go(real.pc, instruction, to, after) { found.may_leave(id, variant, to, after) }
    }

    prove found.is_settled(id, variant)
    prove not found.follows(id, variant, :unknown, view)
    prove not view.may_go(real.pc, instruction, :unknown, view)
    prove view.registers[pointer.base].allows(real.core.registers[pointer.base])
    prove target -% pointer.offset == real.core.registers[pointer.base]
    aimed = view.toward(pointer, target)
    prove view.may_go(real.pc, instruction, :jump(target), aimed)
      or view.may_go(real.pc, instruction, :call(target), aimed)
  }
}

spec fn ram_at_call(stack: [Frame]) -> Ram {
  if stack.last() is some(frame) { frame.caller.ram } else { processor.cleared().ram }
}

// The graph follows each call on the stack, and the last one into this context.
spec fn is_called(found: Graph, variant: Int, context: Context, stack: [Frame]) -> Bool {
  frame = stack.last() else return true
  outer = stack[..stack.size - 1]
  0 <= variant < found.machine.fleet.size and any id: NodeId {
    found.node(id) is some(node)
      and node.block.last == frame.call
      and is_called(found, variant, node.context, outer)
      and any target: Address, view: View {
        found.follows_call(id, variant, target, view, context)
          and view.covers(frame.caller, ram_at_call(outer))
      }
  }
}

spec fn is_in(found: Graph, variant: Int, id: NodeId, real: Processor) -> Bool {
  opaque
  0 <= variant < found.machine.fleet.size
    and found.node(id) is some(node)
    and found.entry(id, variant) is some(entered)
    and node.block.first <= real.pc <= node.block.last
    and entered.run(
      found.machine.image,
      found.machine.fleet[variant].features,
      found.machine.step_limit(variant),
      node.block.first,
      real.pc,
    ).covers(real.core, ram_at_call(real.stack))
    and is_called(found, variant, node.context, real.stack)
}

spec fn is_covered(found: Graph, variant: Int, real: Processor) -> Bool {
  any id: NodeId { is_in(found, variant, id, real) }
}

proof fn every_run_is_covered(found: Graph, variant: Int, inputs: [u16]) {
  require is_complete_for(found, variant)
  claim is_covered(
    found,
    variant,
    processor.after(found.machine.image, found.machine.fleet[variant].features, inputs),
  )

  (image, features) = (found.machine.image, found.machine.fleet[variant].features)
  if inputs.last() is some(input) {
    earlier = inputs[..inputs.size - 1]
    real = processor.after(image, features, earlier)
    every_run_is_covered(found, variant, earlier)
    prove every id: NodeId {
      if is_in(found, variant, id, real) {
        is_covered(found, variant, real.step(image, features, input))
      }
    } by {
      step_is_covered(found, variant, id, real, input)
    }
  } else {
    views.reset_is_covered()
    lands(found, variant, graph.start, views.at_reset(), processor.after(image, features, inputs))
  }
}

proof fn lands(found: Graph, variant: Int, place: Place, view: View, real: Processor) {
  require is_complete_for(found, variant),
    found.reaches(place, variant, view),
    real.pc == place.address
  require view.covers(real.core, ram_at_call(real.stack)),
    is_called(found, variant, place.context, real.stack)
  claim is_covered(found, variant, real)

  prove every pass: Pass?, id: NodeId {
    if found.node_ids.get((place, pass)) == id and found.holds(id, variant, view) {
      is_in(found, variant, id, real)
    }
  }
}

proof fn step_is_covered(found: Graph, variant: Int, id: NodeId, real: Processor, input: u16) {
  require is_complete_for(found, variant), is_in(found, variant, id, real)
  claim is_covered(
    found,
    variant,
    real.step(found.machine.image, found.machine.fleet[variant].features, input),
  )

  (image, features) = (found.machine.image, found.machine.fleet[variant].features)
  if found.node(id) is some(node)
      and found.entry(id, variant) is some(entered)
      and image.instruction_at(real.pc) is some(instruction) {
    step_limit = found.machine.step_limit(variant)
    before = entered.run(image, features, step_limit, node.block.first, real.pc)
    view = entered.run(image, features, step_limit, node.block.first, real.pc + 1)
    core = real.core.execute(image, features, instruction, input)
    at_call = ram_at_call(real.stack)
    next = real.step(image, features, input)
    views.instruction_is_covered(
      before, real.core, at_call, image, features, step_limit, instruction, input,
    )
    prove node.block.runs_straight(image)
    if real.pc < node.block.last {
      prove is_in(found, variant, id, next)
    } else {
      prove found.is_settled(id, variant)
      prove every to: Destination, after: View {
        if view.may_go(real.pc, instruction, to, after) { found.follows(id, variant, to, after) }
      } by {
        prove found.may_leave(id, variant, to, after)
      }

      prove not view.may_go(real.pc, instruction, :unknown, view)

      match instruction {
        :halt => {}
        :ret => {
          if real.stack.size > 0 { return_is_covered(found, variant, id, view, real, next) }
        }
        :call(pointer) => {
          target = core.address(pointer)
          aimed = view.toward(pointer, target)
          views.call_is_covered(view, core, at_call, pointer)
          prove found.follows(id, variant, :call(target), aimed)
          prove next.stack[..next.stack.size - 1] == real.stack
            and ram_at_call(next.stack) == core.ram
          prove every callee: Context {
            if found.follows_call(id, variant, target, aimed, callee) {
              is_covered(found, variant, next)
            }
          } by {
            // The run enters the callee in the context that the graph gave this call.
            lands(
              found,
              variant,
              Place { context: callee, address: target },
              aimed.entering(),
              next,
            )
          }
        }
        else => {
          views.way_is_covered(view, core, at_call, real.pc, instruction)
          prove every after: View {
            if view.may_go(real.pc, instruction, :jump(next.pc), after)
                and after.covers(core, at_call) {
              is_covered(found, variant, next)
            }
          } by {
            lands(found, variant, Place { context: node.context, address: next.pc }, after, next)
          }
        }
      }
    }
  }
}

proof fn return_is_covered(
  found: Graph,
  variant: Int,
  id: NodeId,
  view: View,
  real: Processor,
  next: Processor,
) {
  require is_complete_for(found, variant),
    found.follows(id, variant, :caller, view),
    view.covers(real.core, ram_at_call(real.stack))
  require found.node(id) is some(node) and is_called(found, variant, node.context, real.stack)
  require real.stack.last() is some(frame)
    and next == Processor {
      pc: frame.call +% 1,
      core: real.core.returned_to(frame.caller),
      stack: real.stack[..real.stack.size - 1],
    }

  claim is_covered(found, variant, next)

  if found.node(id) is some(callee) and real.stack.last() is some(top) {
    prove every source: NodeId, target: Address, outer: View {
      if found.follows_call(source, variant, target, outer, callee.context)
          and found.node(source) is some(caller)
          and caller.block.last == top.call
          and outer.covers(top.caller, ram_at_call(next.stack))
          and is_called(found, variant, caller.context, next.stack) {
        is_covered(found, variant, next)
      }
    } by {
      prove views.has(found.return_view(callee.context, variant), view)
        and not found.waits(source, variant)
      if found.return_view(callee.context, variant) is some(at_return)
          and found.node(source) is some(calling) {
        views.return_is_covered(outer, top.caller, ram_at_call(next.stack), at_return, real.core)
        lands(found, variant, calling.after_call(), outer.resume(at_return), next)
      }
    }
  }
}
