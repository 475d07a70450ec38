// A draft is all that the weaver has decided, and a study adds what follows from it.
import ./floats { LongFloats }
import ./grid { Grid }
import ./setup { Setup }

pub type Count = Size where it >= 1

// What her loom has, and how many threads she lets a float pass.
pub data Limits { shafts: Count = 4, pedals: Count = 6, longest_float: Count = 5 }

pub type Limit = shafts | pedals | longest_float

// Does nothing if that would leave less than one.
pub fn Limits.adjust(edit self, limit: Limit, step: Int) {
  edit count = match limit {
    :shafts => @shafts
    :pedals => @pedals
    :longest_float => @longest_float
  }

  if Count.of(count + step) is some(adjusted) { count = adjusted }
}

pub data Draft { grid: Grid, limits: Limits }

pub fn Draft.new(take grid: Grid) -> Draft { Draft { grid, limits: Limits {} } }

// A twill, since a blank drawing isn't cloth at all and would be flagged from top to bottom.
pub fn Draft.starter() -> Draft {
  Draft.new(Grid.new(12, 12, (end, pick) => (end - pick).floor_mod(4) < 2))
}

// Nothing can edit a study, so its setup and its floats are never stale.
pub type Study {
  pub readonly draft: Draft,
  pub readonly setup: Setup,
  pub readonly floats: LongFloats,
}

pub fn Study.new(draft: Draft) -> Study {
  Study {
    draft,
    setup: Setup.new(draft.grid),
    floats: LongFloats.new(draft.grid, draft.limits.longest_float),
  }
}
