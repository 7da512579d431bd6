‚F&‡«ÎAúÉ>