footer { margin-top: 1.5rem }
