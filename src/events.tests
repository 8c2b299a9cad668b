// The planes of the tests that start from events, and so never look at pixels.
pub const plane: Event = :plane(Pixels { offset: 0, checksum: 0, is_intact: true })
pub const broken: Event = :plane(Pixels { offset: 0, checksum: 0, is_intact: false })
