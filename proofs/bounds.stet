// A proof's numbers and lists have no limit, but code's do. So a lemma has to require one of these
// bounds before it can use the code's functions or types. They come from Stet and not from this
// package, and every real input keeps to them.

part of reroot

// The most items that a list can hold. A lemma needs it to pass a list to ordinary code, as
// areas.stet does with routes, or to say that a `List` exists, as paths.stet does of a loop.
const max_list_size = 1 << 48

// The largest `Size`. A lemma needs it to put a node's or a link's number in a `Crossing`. It's a
// power of two, so the xor of two link numbers is below it too.
const max_size = 1 << 56
