# Builds the C++ programs against the library in dist/c. Run it from the project's top.
LIB = dist/c
CXXFLAGS = -std=c++17 -O2 -Wall -Wextra -Werror -iquote $(LIB) -pthread
LINKED = dist/armpath_rt.o $(LIB)/libarmpath.a

all: dist/demo dist/tests

dist/armpath_rt.o: $(LIB)/armpath_rt.c $(LIB)/libarmpath.a
	$(CC) -O2 -c $< -o $@

# The sanitizer reports anything that armpath.hpp leaks or frees twice.
dist/tests: CXXFLAGS += -fsanitize=address

dist/%: hosts/cpp/%.cpp $(wildcard hosts/cpp/*.hpp) $(LINKED)
	$(CXX) $(CXXFLAGS) $< $(LINKED) -o $@
