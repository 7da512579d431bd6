ÅF&ÇLo¥