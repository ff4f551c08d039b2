// The stored data, and the rules that every change to it has to follow.
import server/saved_state { Tx }
import server/store

// The name of a graph, a feature, an account or a thing. It can go in a path as it is.
pub type Name = Text
  where is_name(it), "must be 1 to 64 letters, digits or _-.@+, and not begin with a dot"

fn is_name(text: Str) -> Bool {
  1 <= text.size <= 64
    and not text.starts_with(".")
    and text.bytes.all(byte => byte.is_letter() or byte.is_digit() or "_-.@+".has(byte))
}

pub data Graph { friendship_count: Int = 0 }

pub type State { pub graphs: store.Table<Text, Graph> = store.Table() }

pub State is store.Tables

pub const database = saved_state.Database<State>.new()

pub State is saved_state.Stored {
  fn rules(_before: State, after: State, edit tx: Tx) {
    State { graphs } = after
    tx.guard_rule(
      "there are at most 100 graphs",
      graphs.size() <= 100,
      message: "There are too many graphs.",
    )
  }
}
