// How an extension of a partial choice is held, so that many can be sorted quickly.
part of beam

// An extension is coded as one number, which is the sum of its parent's code and its option's. From
// the top, that holds how far it falls short of the greatest saving, its parent, and its option. So
// sorting the codes sorts the extensions by their savings. If the shortfalls are too large for
// their bits, they're left out, and every comparison is a tie that's settled the slow way.
type Coding { option_bits: Bits, step_bits: Bits, has_savings: Bool }
type Bits = Int where 0 <= it < 64

inline fn Coding.top(self, shortfall: i128) -> u64 {
  if @has_savings { u64(shortfall) } else { 0 }
}

fn Coding.code(self, shortfall: i128, parent: Int, option: Int) -> u64 {
  claim if @has_room(parent, option) {
    @parent_of(result) == parent and @option_of(result) == option
  }

  top = @top(shortfall)
  prove if @has_room(parent, option) {
    @parent_of((top <<% @step_bits) | (u64(parent) <<% @option_bits) | u64(option)) == parent
      and @option_of((top <<% @step_bits) | (u64(parent) <<% @option_bits) | u64(option)) == option
  } by {
    decodes(self, top, u64(parent), u64(option))
  }

  (top << @step_bits) | (u64(parent) << @option_bits) | u64(option)
}

inline fn Coding.step_of(self, code: u64) -> Step {
  claim result.parent == @parent_of(code) and result.option == @option_of(code)

  step = code & ((u64(1) << @step_bits) - 1)
  Step { parent: u32(step >> @option_bits), option: u32(step & ((u64(1) << @option_bits) - 1)) }
}
