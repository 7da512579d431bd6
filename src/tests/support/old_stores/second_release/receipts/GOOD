ÅF&8f-