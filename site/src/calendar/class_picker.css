label[for] { margin-bottom: -0.6rem }
