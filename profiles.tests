expect new_key() != new_key()
