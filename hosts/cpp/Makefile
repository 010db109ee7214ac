# Builds the C++ programs against the library in dist/c. Run it from the project's top.
OUT = dist
LIB = $(OUT)/c
CXXFLAGS = -std=c++17 -O2 -Wall -Wextra -Werror -iquote $(LIB) -pthread
LINKED = $(OUT)/armpath_rt.o $(LIB)/libarmpath.a

all: $(OUT)/demo $(OUT)/tests

$(OUT)/armpath_rt.o: $(LIB)/armpath_rt.c $(LIB)/libarmpath.a
	$(CC) -O2 -c $< -o $@

# The sanitizer reports anything that armpath.hpp leaks or frees twice.
$(OUT)/tests: CXXFLAGS += -fsanitize=address

$(OUT)/%: hosts/cpp/%.cpp $(wildcard hosts/cpp/*.hpp) $(LINKED)
	$(CXX) $(CXXFLAGS) $< $(LINKED) -o $@
