// The versions of the format. Both are laid out alike, and they differ only in their harmony. A
// model keeps the version that it was learned in, and so does each poem that's packed with it.

// A model file starts with its version's `magic`.
pub table Version | magic: Str {
  v1              | "SLV1"
  v2              | "SLV2"
}
