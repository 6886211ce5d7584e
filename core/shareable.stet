// A value that's edited in place, and whose snapshots share one copy of it until it's next edited.
//
// A bare Frozen wouldn't do. In JavaScript, in a server's request and in an isolated task, each
// edit of one copies it, even if nothing else refers to it.

// A snapshot is `frozen`, so it has no value of its own, and copying it only raises a count.
type Stored<T: Owned + Copy> = own(T) | frozen(Frozen<T>)

// Taking a snapshot leaves the original as `own`, so that its next edit needn't copy it. It keeps
// what it gave that snapshot in `last_copy`, to give the same to each later one until that edit.
pub type Shareable<T: Owned + Copy> { stored: Stored<T>, last_copy: Frozen<T>? }
  claim if @last_copy is some(last) { identical(last.value, @stored.get()) }

fn Stored.get(self) -> read T {
  from self

  match self {
    :own(value) => value
    :frozen(frozen) => frozen.value
  }
}

pub fn Shareable.of(take value: T) -> Shareable<T> {
  Shareable { stored: :own(value), last_copy: none }
}

pub fn Shareable.get(self) -> read T { @stored.get() }

// Returns the same value, in a form that's cheap to keep and to copy.
pub fn Shareable.snapshot(edit self) -> Shareable<T> {
  claim identical(@get(), (old self).get()) and identical(result.get(), @get())

  // Moving the value instead would leave its spare capacity in the snapshot.
  frozen = @last_copy else Frozen.of(copy @get())
  @last_copy = frozen
  Shareable { stored: :frozen(frozen), last_copy: frozen }
}

// Returns the value to be edited, which is only copied if this is a snapshot.
pub fn Shareable.into_owned(take self) -> T {
  match take @stored {
    :own(value) => value
    :frozen(frozen) => frozen.value
  }
}
