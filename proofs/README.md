# Writing proofs that an importer can repeat
This folder has the lemmas, in one file for each module. This page is for whoever changes a claim, a lemma or a `proved require`, here or anywhere else in the package.

A program that relies on the package's claims proves them again when it's released, and asks more of them than `stet prove` does here. So a change can pass here and still stop that release. These four habits prevent it.

## 1. Look a book up with `Shelf.entry`
`Shelf.book` is ordinary code, and `Shelf.entry` is the same lookup as a spec function. Use `book` in code that runs, and in what an importer reads: the claims of `Shelf.new` and `decide`, and proved.stet. Use `entry` in every other claim, requirement, invariant, step, spec function and lemma. The next two habits say why.

## 2. Keep a `proved require` simple
If an importer says `must not panic`, it can't rule out a panic below a `proved require` that calls ordinary code, or that ranges over every possible Map, as `every world: Facts` does.

`is_trail` ranges over every world. So `missing_facts` and `set_aside` can't require it of their trail, and their claims begin with `if` instead.

## 3. Have each lemma hold just as it's stated
In a lemma, a list, a string or a number has no size limit. In code it has one. If a lemma only holds within that limit, `stet prove` passes here and calls it proved "for values that code can hold", but an importer's release may fail on it. Each of these closes such a gap:

| What | Why it's there |
|-|-|
| `Case` | The laws pass their arguments to `decide`, which is code. An ordinary record's fields have code's limits. |
| `require ….size <= Size.max_items()` | It gives the same limit to a name that a law takes beside its `Case`. |
| `AnyPath` | `every path: List<Referral>` only covers the lists that code can hold, and so would say nothing of a lemma's path. A `spec data` type has no limit. |
| `Steps` | For the same reason, `any count: Int` would only cover 64 bits, and a lemma couldn't add a step to the largest count. |

## 4. Keep the searches short
`stet add` doesn't copy proofs/found/, so an importer repeats each search from the start. If `stet prove` says that a claim needed the longer search, give it a step. Put a comment on that step, so that `stet prove --prune` keeps it.

## Checking a change
test/lemmas.sh checks the third habit, and runs with `stet test --scripts`. Only slow/release.sh catches a slip in the second. It takes several minutes, so run it yourself, from the package's folder.
