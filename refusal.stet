// Operations, and the ways in which one can be turned down.

part of movable_parts

// Shared loans may overlap each other, and an exclusive one overlaps no other.
pub type Mode = shared | exclusive

pub type Action = declare | take | refill | lend(Mode) | return_loan | remove | upgrade

// Something that was done to a map. A map numbers these from 1, in order. The tag is whatever the
// caller gave, such as a place in a source file or the name of a user. A loan that's been upgraded
// is shown as if it had been made exclusive.
pub data Operation<Tag: Owned + Copy> { number: Int, action: Action, path: List<Text>, tag: Tag }

// Says that `action` can't be done to `path`, because an earlier operation is in the way.
pub data Refusal<Tag: Owned + Copy> {
  action: Action,
  path: List<Text>,
  cause: Operation<Tag>,
  // A part that the cause still holds, and that overlaps `path`. It's the cause's own path, unless
  // that was taken, and some of it has since been refilled or a join has split it.
  held: List<Text>,
  // If the cause is a take, all of `held` is maybe taken if this is true, and otherwise all of it
  // is taken.
  is_maybe_taken: Bool = false,
}

// Says why two branches can't be joined.
pub type JoinFailure<Tag: Owned + Copy> =
  // The oldest declaration that one of the branches lacks.
  | one_branch_only(Operation<Tag>)
  // A loan on one branch, and a take or a loan that's in its way on the other. The older is first.
  | clash(Operation<Tag>, Operation<Tag>)

// A request that makes no sense, and for which no earlier operation is to blame.
pub type Mistake =
  | unknown_path(List<Text>)
  | nothing_missing(List<Text>)
  | nothing_lent(List<Text>)
  | unknown_loan(List<Text>, Int)
  | unknown_point(Int)
  // An upgrade gives these two where a return would give `nothing_lent` and `unknown_loan`.
  | nothing_to_upgrade(List<Text>)
  | unknown_loan_to_upgrade(List<Text>, Int)

Refusal<Tag: Owned + Copy + Shown> is Shown {
  fn text(self) -> Text {
    still = if @held == @cause.path { "" } else { ", and {path_text(@held)} is still missing" }
    maybe = if @is_maybe_taken { ", on some branches" } else { "" }
    "can't {request_text(@action, @path)}: {@cause}{still}{maybe}"
  }
}

JoinFailure<Tag: Owned + Copy + Shown> is Shown {
  fn text(self) -> Text {
    match self {
      :one_branch_only(declaration) => "can't join: {declaration} on one branch only"
      :clash(older, newer) => "can't join: {older}, but {newer}"
    }
  }
}

Operation<Tag: Owned + Copy + Shown> is Shown {
  fn text(self) -> Text {
    done = match @action {
      :declare => "declared"
      :take => "taken"
      :refill => "refilled"
      :lend(:shared) => "lent"
      :lend(:exclusive) => "lent exclusively"
      :return_loan => "returned"
      :remove => "removed"
      :upgrade => "upgraded"
    }

    "{path_text(@path)} was {done} ({@tag})"
  }
}

Mistake is Shown {
  fn text(self) -> Text {
    match self {
      :unknown_path([]) => "a path has to start with the name of a value"
      :unknown_path(path) => "{path_text(path)} isn't a declared value or part"
      :nothing_missing(path) => "can't refill {path_text(path)}: nothing in it is missing"
      :nothing_lent(path) => "can't return {path_text(path)}: nothing in it is lent"
      :unknown_loan(path, number) => "can't return {path_text(path)}: it has no loan {number}"
      :unknown_point(number) => "there's no saved point {number}"
      :nothing_to_upgrade(path) => "can't upgrade {path_text(path)}: nothing in it is lent"
      :unknown_loan_to_upgrade(path, number) =>
        "can't upgrade {path_text(path)}: it has no loan {number}"
    }
  }
}

fn request_text(action: Action, path: [Text]) -> Text {
  match action {
    :declare => "declare {path_text(path)}"
    :take => "take {path_text(path)}"
    :refill => "refill {path_text(path)}"
    :lend(:shared) => "lend {path_text(path)}"
    :lend(:exclusive) => "lend {path_text(path)} exclusively"
    :return_loan => "return {path_text(path)}"
    :remove => "remove {path_text(path)}"
    :upgrade => "upgrade {path_text(path)}"
  }
}

// Joins a path's names with dots. A name that could be misread there is put in quotes.
pub fn path_text(path: [Text]) -> Text { path.map(name => name_text(name)).join(".") }
