.policy { margin: 0; font-size: .9rem }
