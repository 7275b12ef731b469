p { margin: 0; padding-block: 0.35rem }
