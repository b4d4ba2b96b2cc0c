// What the roster and the time clock have in common: signing in, and lists that come in pages.
import error
import json { Json }
import web

pub type Session { api: web.Client, pub readonly worker: Text }

data Account is Json { worker: Text }

// Asks whose password this is. Every later call names the worker that the service answers with.
pub fn sign_in(url: Url, auth: web.Auth) -> Session {
  api = web.Client { site: web.site(url), auth, retry: web.Retry { max_attempts: 3 } }
  account = api.get_json<Account>("/me") catch e {
    if e.code is "401" | "403" { fail error.other("the user name or password was refused") }
    fail e
  }

  Session { api, worker: account.worker }
}

pub trait Record {
  key(self) -> Text
  belongs_to(self, worker: Str) -> Bool
}

data Page<T> { items: List<T>, next: Text? }
Page<T: Json + Owned> is Json

// Returns the whole of one of the worker's lists, or fails. Part of a list would look as if the
// rest had been removed.
pub fn Session.fetch_all<T: Record + Json + Owned + Equal + Copy>(self, list: Str) -> List<T> {
  claim if succeeds {
    every record in result { record.belongs_to(@worker) }
  }

  var records = Map<Text, T>()
  var page = @api.get_json<Page<T>>("/workers/{@worker}/{list}")
  loop {
    invariant every _, kept in records { kept.belongs_to(@worker) }

    known = records.size
    for record in page.items {
      if not record.belongs_to(@worker) { fail error.other("it sent another worker's records") }
      if records.get_or_insert(record.key(), record) != record {
        fail error.other("it sent two versions of one record, so try again")
      }
    }

    cursor = page.next else return records.values()
    if records.size == known { fail error.other("its pages don't lead to an end") }
    page = @api.get_json<Page<T>>("/workers/{@worker}/{list}?cursor={cursor}")
  }
}
