# splicer

Checks an undersea cable's route position list, locates faults on it, and applies repairs to it.
