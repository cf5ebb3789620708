.people li { gap: .6rem; align-items: center }
