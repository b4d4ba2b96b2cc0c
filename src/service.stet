// What the roster and the time clock have in common: signing in, and lists that come in pages.
import error
import json { Json }
import settings
import web

pub type Session { api: web.Client, pub readonly worker: Text }

data Account is Json { worker: Text }

// Reads the settings that have these names. basic_from_env would refuse a bad address or user name
// too, but as if the password were at fault, so those are checked first.
fn client_from(url_name: Literal, user_name: Literal, password_name: Literal) -> web.Client {
  url = settings.url(url_name) else fail settings.invalid(url_name, "it isn't set")
  site = web.site(url) catch e { fail settings.invalid(url_name, e.reason) }
  _ = web.origin_for_secrets(url) catch _ {
    fail settings.invalid(url_name, "it must be https, unless it's on this machine")
  }

  user = settings.text(user_name) else fail settings.invalid(user_name, "it isn't set")
  has_escaped_bytes = user.exact_bytes() != user.bytes
  if has_escaped_bytes or user.bytes.any(byte => byte is ':' | 0..=0x1f | 0x7f) {
    fail settings.invalid(user_name, "it must be UTF-8, with no colon or control character")
  }

  auth = web.basic_from_env(user, password_name, url) catch e {
    fail settings.invalid(password_name, e.reason)
  }

  web.Client { site, auth, retry: web.Retry { max_attempts: 3 } }
}

// Asks whose password this is. Every later call names the worker that the service answers with.
pub fn sign_in(url_name: Literal, user_name: Literal, password_name: Literal) -> Session {
  api = client_from(url_name, user_name, password_name)
  account = api.get_json<Account>("/me") catch e {
    if e.code is "401" | "403" { fail error.other("the user name or password was refused") }
    fail e
  }

  Session { api, worker: account.worker }
}

pub trait Record {
  key(self) -> Text
  belongs_to(self, worker: Str) -> Bool
}

// `next` is none if the page leaves it out, and some(none) if it's null, as on the last page.
data Page<T> { items: List<T>, next: Text?? }
Page<T: Json + Owned> is Json

// Returns the whole of one of the worker's lists, or fails. Part of a list would look as if the
// rest had been removed.
pub fn Session.fetch_all<T: Record + Json + Owned + Equal + Copy>(self, list: Str) -> List<T> {
  claim if succeeds {
    every record in result { record.belongs_to(@worker) }
  }

  // It has the records of every page, up to one that says it's the last, and no others.
  claim if succeeds {
    every web.Client.get_json<Page<T>>(_, _) returned sent {
      every record in sent.items { result.has(record) }
    }
  }

  claim if succeeds {
    every record in result {
      any web.Client.get_json<Page<T>>(_, _) returned sent { sent.items.has(record) }
    }
  }

  claim if succeeds {
    last web.Client.get_json<Page<T>> returned sent and sent.next is some(none)
  }

  claim if succeeds { web.Client.get_json never failed }
  claim if succeeds { result.all_distinct(record => record.key()) }

  var records = Map<Text, T>()
  var page = @api.get_json<Page<T>>("/workers/{@worker}/{list}")
  loop {
    invariant last web.Client.get_json<Page<T>> returned sent and identical(sent, page)
    invariant every web.Client.get_json<Page<T>>(_, _) returned sent {
      identical(sent, page) or every record in sent.items { records.values().has(record) }
    }

    invariant every kept in records.values() {
      any web.Client.get_json<Page<T>>(_, _) returned sent { sent.items.has(kept) }
    }

    known = records.size
    add_page(edit records, page.items, @worker)
    next = page.next else fail error.other("a page doesn't say whether it's the last")
    cursor = next else return records.values()
    if records.size == known { fail error.other("its pages don't lead to an end") }
    page = @api.get_json<Page<T>>("/workers/{@worker}/{list}?cursor={cursor}")
  }
}

// Pages may overlap, so a record can come twice as long as it's the same.
fn add_page<T: Record + Owned + Equal + Copy>(edit records: Map<Text, T>, items: [T], worker: Str) {
  proved require every key, kept in records { kept.belongs_to(worker) and kept.key() == key }
  claim every key, kept in records { kept.belongs_to(worker) and kept.key() == key }
  claim if succeeds {
    every record: T {
      records.values().has(record) == ((old records).values().has(record) or items.has(record))
    }
  }

  for done, record in items {
    invariant every key, kept in records { kept.belongs_to(worker) and kept.key() == key }
    invariant every other: T {
      records.values().has(other) == ((old records).values().has(other) or items[..done].has(other))
    }

    if not record.belongs_to(worker) { fail error.other("it sent another worker's records") }
    if records.get_or_insert(record.key(), record) != record {
      fail error.other("it sent two versions of one record, so try again")
    }
  }
}
