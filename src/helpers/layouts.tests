// Small lines that the tests of several topics use.

pub const straight = "a 60 b\nb 60 c\nc 60 d\nd 60"
pub const merge = "a 60 m\nb 60 m\nm 60"
pub const fork = "in 60 fork\nfork 60 left right\nleft 60\nright 60"
