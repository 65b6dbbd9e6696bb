../test/support