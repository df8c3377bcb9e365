# limits
Combines restrictions from several levels of authority, and finds each setting's effective value.
