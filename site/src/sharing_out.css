.sharing { --gap: 0.6rem; padding-block: 0.4rem }
