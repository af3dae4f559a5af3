// Who may read a saved work. Handlers look inside one only through these functions.
import error
import server/http
import server/private_rows { Private, Reader }
import server/saved_state { Tx }
import ./state { State, Work }

// The artist who is asking. The field is private, so that handlers can't read a row themselves.
pub check Artist { reader: Reader }

pub fn artist_for(caller: http.SignedIn<Text>) -> Artist {
  claim result.reader.owner == caller.id

  Artist { reader: private_rows.read_as(caller.id) }
}

// The artist whom a change is for, which a handler can't set.
pub fn writer_for(tx: Tx) -> Artist {
  claim result.reader.owner == tx.user_id

  Artist { reader: private_rows.read_as(tx.user_id) }
}

pub fn Artist.id(self) -> Str { @reader.owner }

pub fn Artist.key(self, work_id: Str) -> (Text, Text) { (@id(), work_id) }

pub fn Artist.read(self, stored: Private<Work>) -> Work? {
  claim if result is not none { stored.owner == @reader.owner }

  stored.read(@reader)
}

// Someone else's work gets 404, as if it didn't exist.
pub fn Artist.work(self, state: State, id: Str) -> Work {
  error.found(@read(error.found(state.works.get(@key(id)))))
}

// A curator may read any artist's work, so as to preview a rule or a change. Only sign-in can make
// a `Staff`.
pub fn read_as_curator(_: http.Staff<Text>, stored: Private<Work>) -> Work {
  stored.read(private_rows.read_as(stored.owner)) else panic("its owner can read a row")
}
